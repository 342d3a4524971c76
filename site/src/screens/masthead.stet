import ../rules/calendar { visitors_per_day, visitors_with_overtime, weekday_visitors }
import ../rules/career { Career }
import ../rules/outcomes { Outcome }
import ../rules/tallies { right_visas, split_overtime }
import ./start_over

pub view Masthead(career: Career, outcomes: [Outcome]) {
  <header id="masthead" tabindex="-1">
    <h1>"Arrivals From the Reruns"</h1>
    <div class="dateline">
      <p class="eyebrow clock">
        "{career.day().label} · "
        match career.stage {
          :memo => "morning"
          :interview
            | :stamped => "visitor {career.number % visitors_per_day + 1} of {visitors_per_day}"
          :postcards | :review => "evening"
        }
      </p>
      <p class="eyebrow edition">"Edition {career.edition}"</p>
    </div>
    <Lamps
      outcomes={outcomes}
      stamped={career.rulings.size}
      has_overtime={career.day() == :saturday}
    />
    <button class="ghost small" on.click={start_over.ask(career)}>"Start over"</button>
  </header>
}

fn progress(stamped: Int, visitors: Int, outcomes: [Outcome]) -> Text {
  "{stamped} of {visitors} visas stamped, and {right_visas(outcomes)} known to be right"
}

fn read_lamps(outcomes: [Outcome], stamped: Int, has_overtime: Bool) -> Text {
  (weekdays, overtime) = split_overtime(outcomes)
  if not has_overtime { return progress(stamped, weekday_visitors, weekdays) }
  week = progress(weekday_visitors, weekday_visitors, weekdays)
  "{week}. Overtime: {progress(stamped - weekday_visitors, visitors_per_day, overtime)}"
}

// Each of the week's visitors has a lamp, which takes its color when the postcard comes.
view Lamps(outcomes: [Outcome], stamped: Int, has_overtime: Bool) {
  lamp_count = if has_overtime { visitors_with_overtime } else { weekday_visitors }

  <div class="lamps" role="img" aria-label={read_lamps(outcomes, stamped, has_overtime)}>
    for number in 0..lamp_count {
      if outcomes.get(number) is some(outcome) {
        <span class="fit-{outcome.fit().name}"></span>
      } else {
        <span class.awaited={number < stamped}></span>
      }
    }
  </div>
}
