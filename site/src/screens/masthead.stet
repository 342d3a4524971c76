import widgets/dialog
import ../game
import ../rules/career { Career }
import ../rules/outcomes { Outcome }
import ../rules/week { visitors_per_day, visitors_per_week }

action ask_to_start_over(career: Career) {
  skip if running

  detail = "This week’s visas, postcards and pencil notes will be thrown away."
  if await dialog.confirm(
    "Start over?",
    detail: detail,
    accept: "Clear the desk",
    is_destructive: true,
  ) {
    game.resign(career)
  }
}

pub view Masthead(career: Career, outcomes: [Outcome]) {
  <header id="masthead" tabindex="-1">
    <h1>"Arrivals From the Reruns"</h1>
    <div class="dateline">
      <p class="eyebrow clock">
        "{career.day().label} · "
        match career.stage {
          :memo => "morning"
          :interview
            | :stamped => "visitor {career.number % visitors_per_day + 1} of {visitors_per_day}"
          :postcards | :review => "evening"
        }
      </p>
      <p class="eyebrow edition">"Edition {career.edition}"</p>
    </div>
    <Lamps outcomes={outcomes} stamped={career.rulings.size}/>
    <button class="ghost small" on.click={ask_to_start_over(career)}>"Start over"</button>
  </header>
}

// Each of the week's visitors has a lamp, which takes its color when the postcard comes.
view Lamps(outcomes: [Outcome], stamped: Int) {
  delighted = outcomes.count(outcome => outcome.fit() == :exact)

  <div
    class="lamps"
    role="img"
    aria-label="{stamped} of {visitors_per_week} visas stamped, and {delighted} known to be right"
  >
    for number in 0..visitors_per_week {
      if outcomes.get(number) is some(outcome) {
        <span class="fit-{outcome.fit().name}"></span>
      } else {
        <span class.awaited={number < stamped}></span>
      }
    }
  </div>
}
