import ../rules/career { Career }
import ../rules/outcomes { Outcome }
import ../rules/week { visitors_per_day, visitors_per_week, visitors_with_overtime }
import ./start_over

pub view Masthead(career: Career, outcomes: [Outcome]) {
  <header id="masthead" tabindex="-1">
    <h1>"Arrivals From the Reruns"</h1>
    <div class="dateline">
      <p class="eyebrow clock">
        "{career.day().label} · "
        match career.stage {
          :memo => "morning"
          :interview
            | :stamped => "visitor {career.number % visitors_per_day + 1} of {visitors_per_day}"
          :postcards | :review => "evening"
        }
      </p>
      <p class="eyebrow edition">"Edition {career.edition}"</p>
    </div>
    <Lamps
      outcomes={outcomes}
      stamped={career.rulings.size}
      has_overtime={career.day() == :saturday}
    />
    <button class="ghost small" on.click={start_over.ask(career)}>"Start over"</button>
  </header>
}

fn tally(stamped: Int, visitors: Int, outcomes: [Outcome]) -> Text {
  delighted = outcomes.count(outcome => outcome.fit() == :exact)
  "{stamped} of {visitors} visas stamped, and {delighted} known to be right"
}

// Saturday is counted apart, so that the week's totals stay as they were.
fn read_lamps(outcomes: [Outcome], stamped: Int, has_overtime: Bool) -> Text {
  if not has_overtime { return tally(stamped, visitors_per_week, outcomes) }
  weekdays = tally(visitors_per_week, visitors_per_week, outcomes[..visitors_per_week])
  saturday = tally(stamped - visitors_per_week, visitors_per_day, outcomes[visitors_per_week..])
  "{weekdays}. Overtime: {saturday}"
}

// Each of the week's visitors has a lamp, which takes its color when the postcard comes.
view Lamps(outcomes: [Outcome], stamped: Int, has_overtime: Bool) {
  lamp_count = if has_overtime { visitors_with_overtime } else { visitors_per_week }

  <div class="lamps" role="img" aria-label={read_lamps(outcomes, stamped, has_overtime)}>
    for number in 0..lamp_count {
      if outcomes.get(number) is some(outcome) {
        <span class="fit-{outcome.fit().name}"></span>
      } else {
        <span class.awaited={number < stamped}></span>
      }
    }
  </div>
}
