// Who has joined, left or moved since the teams were dealt, which requests they break, and the
// swaps that would help.
import icons { Icon }
import ../jersey { Jersey }
import ../rules/split { Split }
import ../rules/swapping { Plan }
import ../rules/transfers { Transfer }
import ../state
import ./request_list { RequestLabel, title }

pub view Changes(teams: Split) {
  // The swap that mends a request is offered beside that request, and needn't be offered twice.
  live plans = swapping.plans(teams, state.judge).filter(plan => plan != state.remedy?.plan)

  if state.news.is_empty() and @plans.is_empty() { return }
  <section class="panel changes" aria-label="Changes">
    if not state.news.is_empty() {
      <div class="told">
        <ul class="news" aria-live="polite">
          for at, transfer in state.news key at {
            <li class="who shirt-{state.club.shirts[transfer.team].name}">
              <Jersey/>{sentence(transfer)}
            </li>
          }
        </ul>
        <button class="ghost small" on.click={state.clear_news()}>"Got it"</button>
      </div>
    }
    for plan in @plans key plan.swaps.size {
      label = if plan.swaps.size == 1 { "Make one swap" } else { "Make two swaps" }
      <Suggestion teams={teams} plan={plan} label={label}>
        "Cuts the gap from {state.judge.gap_percent(teams.seats)}% to {plan.gap_percent}%"
      </Suggestion>
    }
  </section>
}

pub view BrokenRequests(teams: Split) {
  live broken = state.day.broken_requests()

  if @broken.is_empty() { return }
  <section class="panel changes" aria-label="Broken requests">
    <div class="breaks">
      <h2>
        if @broken.size == 1 { "Broken request" } else { "Broken requests" }
      </h2>
      <ul class="broken">
        for request in @broken key request { <li><RequestLabel request={request}/></li> }
      </ul>
    </div>
    if state.remedy is some(remedy) {
      <Suggestion teams={teams} plan={remedy.plan} label="Make this swap">
        "Mends {remedy.mended.map(request => "“{title(request)}”").join(" and ")}, and leaves a gap of {remedy.plan.gap_percent}%"
      </Suggestion>
    }
  </section>
}

fn sentence(transfer: Transfer) -> Text {
  shirt = state.club.shirts[transfer.team].label
  match transfer.event {
    :joined => "{transfer.name} joins {shirt}"
    :left => "{transfer.name} leaves {shirt}"
    :moved => "{transfer.name} moves to {shirt}"
    :released => "{transfer.name} is unlocked and moves to {shirt}, to keep the sizes even"
  }
}

view Suggestion(teams: Split, plan: Plan, label: Str, children: view()) {
  <div class="suggestion">
    <div class="swaps">
      for swap in plan.swaps key swap.0 {
        <span class="swap">
          <Wearer teams={teams} id={swap.0}/>
          <Icon name={icons.arrow_left_right}/><span class="sr-only">" with "</span>
          <Wearer teams={teams} id={swap.1}/>
        </span>
      }
    </div>
    <span class="gain muted">children()</span>
    <button on.click={state.swap(plan.swaps)}>{label}</button>
  </div>
}

view Wearer(teams: Split, id: Int) {
  seat = teams.seats[teams.find(id) else return]

  <span class="who shirt-{state.club.shirts[seat.team].name}"><Jersey/>{seat.player.name}</span>
}
