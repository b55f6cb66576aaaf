// The teams' strength as bars, skill by skill and line by line.
import locale
import ../rules/player { Position, Skill }
import ../rules/split { Split }
import ../rules/strength { ExtraPlayer, Strength }
import ../state

pub view Comparison(teams: Split) {
  live strengths = state.judge.strengths(teams.seats)

  <section class="panel" aria-label="Strength">
    <header>
      <h2>"Line by line"</h2>
      <small class="muted">"The gap is the widest of those in attack, defense and stamina."</small>
    </header>
    <div class="halves">
      <dl class="skills">
        for skill in Skill.all {
          <Bars label={skill.label} figures={@strengths.map(team => team.skill(skill))}/>
        }
        <Bars label="Overall" figures={@strengths.map(team => team.overall())}/>
      </dl>
      <dl class="lines">
        for position in Position.all.reversed() {
          <Bars label={position.line} figures={@strengths.map(team => team.line(position))}/>
        }
      </dl>
    </div>
    if strength.spread(@strengths, team => team.size) > 0 { <Allowance strengths={@strengths}/> }
  </section>
}

view Bars(label: Str, figures: List<Int>) {
  longest = max(1, figures.max() else 0)

  <div class="measure">
    <dt>{label}</dt>
    <dd>
      for team, figure in figures key team {
        shirt = state.club.shirts[team]
        <span class="sr-only">{shirt.label}</span>
        <span class="bar shirt-{shirt.name}" style.width="{100 * figure / longest}%"></span>
        <span class="figure">{figure}</span>
      }
    </dd>
  </div>
}

view Allowance(strengths: List<Strength>) {
  <div class="allowance">
    <p>{allowance_text(strengths)}</p>
    <div class="segmented" role="group" aria-label="The extra player">
      for choice in ExtraPlayer.all {
        <button
          aria-pressed={choice == state.club.extra_player}
          on.click={state.set_extra_player(choice)}
        >
          {choice.label}
        </button>
      }
    </div>
  </div>
}

fn allowance_text(strengths: [Strength]) -> Text {
  smallest = strengths.map(team => team.size).min() else panic("there are teams")
  var larger = List<Text>()
  for at, team in strengths {
    if team.size > smallest { larger.push(state.club.shirts[at].label) }
  }

  who = "{locale.list(larger)} {if larger.size == 1 { "has" } else { "have" }} an extra player"
  match state.club.extra_player {
    :plays => "{who}, who counts in full. A smaller side needs stronger players to match."
    :rotates => "{who}, who rolls on and off. Each skill is scaled to {smallest} on the pitch."
  }
}
