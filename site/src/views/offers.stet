// The splits to choose from, each as a card that says how even and how fresh it is.
import widgets/tabs
import ../rules/dealing { offer_count }
import ../rules/difference
import ../state

const letters: [Str] = ["A", "B", "C"]

pub view Offers() {
  live count = state.day.offers.size

  <tabs.Tabs
    id="offers"
    class="offers"
    aria-label="Splits"
    items={List.filled_by(@count, at => at)}
    selected={state.day.chosen}
    on.select={state.choose(value)}
  >
    view label(at) { <Offer at={at}/> }
  </tabs.Tabs>
  if @count < offer_count {
    seats = state.day.teams()?.seats else return
    has_requests = state.club.roster.requests.any(request => request.applies(seats))
    <p class="muted">
      "No other split turned up that's noticeably different. That takes more players, or fewer locks"
      if has_requests { " or requests." } else { "." }
    </p>
  }
}

view Offer(at: Size) {
  offer = state.day.offers.get(at) else return
  chosen = state.day.teams() else return
  regulars = state.judge.regular_pairs()
  requests = state.club.roster.requests.filter(request => request.applies(offer.seats))

  <span class="offer">
    <span class="letter">"Split {letters[at]}"</span>
    <Verdict gap={state.judge.gap_percent(offer.seats)}/>
    if not requests.is_empty() {
      kept = requests.count(request => not request.is_broken(offer.seats))
      <small class="keeps">
        "Keeps {kept} of {requests.size.with_noun("request", "requests")}"
      </small>
    }
    if regulars > 0 {
      <small class="parted">
        "Parts {state.judge.regular_pairs_parted(offer.seats)} of {regulars.with_noun("regular pair", "regular pairs")}"
      </small>
    }
    <small class="distance">
      if at == state.day.chosen {
        "Shown below"
      } else {
        "{difference.players_moved(offer, chosen).with_noun("player differs", "players differ")} from {letters[state.day.chosen]}"
      }
    </small>
  </span>
}

pub view Verdict(gap: Int) {
  <span class="verdict" class.uneven={gap > 10}>
    <strong>{verdict(gap)}</strong>" "<span>"{gap}% gap"</span>
  </span>
}

table verdict(gap_percent: Int) -> Str {
  0..=2  => "Dead even"
  3..=5  => "Close"
  6..=10 => "Slight edge"
  else   => "Uneven"
}
