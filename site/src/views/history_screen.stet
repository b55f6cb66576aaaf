// Past games, and the pairs that the next deal will try hardest to part.
import icons { Icon }
import locale
import ../jersey { Jersey }
import ../rules/history { Game, Side, games_remembered, regular_streak }
import ../state

const pairs_shown = 9

pub view HistoryScreen() {
  <div class="sheet" tabindex="-1">
    <hgroup>
      <h1>"History"</h1>
      <p>
        "Each deal looks at the last {games_remembered} games, and tries to part those who keep being teammates."
      </p>
    </hgroup>
    if state.club.games.is_empty() {
      <div class="panel">
        <p class="empty">"No games yet. Each one appears here when it's finished."</p>
      </div>
    } else {
      <RegularPairs/>
      games = state.club.games
      for at, game in games key (game.id, games[..at].count(newer => newer.id == game.id)) {
        <PastGame game={game} on.forget={state.forget_game(game, history.newer_copies(games, at))}/>
      }
    }
  </div>
}

view RegularPairs() {
  live players = state.club.roster.players
  live pairs = history.pairs(@players, state.club.games)
    .filter(
      pair => pair.is_regular() and not pair.is_requested(@players, state.club.roster.requests)
    )
    .sorted_by(pair => -pair.streak)

  <section class="panel">
    <header>
      <h2>"Regular pairs"</h2>
      <small class="muted">
        "Teammates for at least the last {regular_streak} games that they both played"
      </small>
    </header>
    if @pairs.is_empty() {
      <p class="muted">"There are none. Everyone's well mixed."</p>
    } else {
      <ul class="pairs">
        for pair in @pairs[..min(@pairs.size, pairs_shown)] key (pair.first, pair.second) {
          <li>
            <strong>"{@players[pair.first].name} & {@players[pair.second].name}"</strong>
            <span class="badge">"{pair.streak} games"</span>
          </li>
        }
      </ul>
    }
    if @pairs.size > pairs_shown {
      <small class="muted">"And {@pairs.size - pairs_shown} more."</small>
    }
  </section>
}

view PastGame(game: Game, on.forget) {
  <article class="panel game">
    <header>
      <h2>{locale.date(game.day, style: :full)}</h2>
      <button
        class="ghost small"
        aria-label="Forget the game of {locale.date(game.day)}"
        on.click={on.forget()}
      >
        <Icon name={icons.eraser}/>"Forget"
      </button>
    </header>
    for at, side in game.sides key at {
      <p class="past-side shirt-{side.shirt.name}">
        <Jersey/><strong>{side.shirt.label}</strong><span>{names_of(side)}</span>
      </p>
    }
  </article>
}

// Someone who's been renamed since is shown as they're known now.
fn names_of(side: Side) -> Text {
  var names = side.members.map(member => state.club.roster.get(member.id)?.name else member.name)
  locale.sort_by(edit names, name => name)
  names.join(", ")
}
