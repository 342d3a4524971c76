// The end of the week: the supervisor's verdict, and every postcard.
import ../game
import ../post/postcard { Postcards, verdict }
import ../rules/career { Career }
import ../rules/needs { Fit }
import ../rules/outcomes { Outcome }
import ../rules/tallies { gold_stars, right_homes, right_visas, split_overtime, visas_with_fit }
import ./start_over

table rating(right: Int, stars: Int) -> (Str, Str) {
  15      | 15 => ("A National Treasure", "Not one question wasted. In nine years, they’ll be quoting you on Sirius.")
  13..=15 | _  => ("Prime Time", "You’ve got until sundown. By which I mean that there’s cake in the break room.")
  9..=12  | _  => ("Renewed for Another Season", "Most of them got what they came for, and the rest have a story to tell.")
  5..=8   | _  => ("Moved to a Late Slot", "You have a real gift for sending people somewhere. Next week, try reading the scenes.")
  _       | _  => ("Canceled", "The convent has asked us to stop. So has the garage. Please hand in your stamps.")
}

pub view Review(career: Career, outcomes: [Outcome]) {
  (weekdays, overtime) = split_overtime(outcomes)
  stars = gold_stars(weekdays)
  (title, remark) = rating(right_visas(weekdays), stars)

  <main class="spread">
    <section class="review">
      <p class="eyebrow">"Your review · edition {career.edition}"</p>
      <h2>"{title}"</h2>
      <p class="remark">"“{remark}” — M. Okafor"</p>
      <dl>
        for fit in Fit.all.reversed() {
          <div class="fit-{fit.name}">
            <dt>"{verdict(fit)}"</dt>
            <dd>"{visas_with_fit(weekdays, fit)}"</dd>
          </div>
        }
        <div><dt>"Gold stars"</dt><dd>"{stars}"</dd></div>
      </dl>
      if not overtime.is_empty() { <Overtime outcomes={overtime}/> }
      if career.can_work_saturday() {
        <button class="go" on.click={game.work_saturday()}>"Work Saturday"</button>
      }
      <button
        class={if career.can_work_saturday() { "link costly" } else { "go costly" }}
        on.click={start_over.ask(career)}
      >
        "Work another week"
      </button>
    </section>
    <Postcards outcomes={outcomes}/>
  </main>
}

view Overtime(outcomes: [Outcome]) {
  <section class="overtime" aria-label="Overtime">
    <h3>"Overtime"</h3>
    <dl>
      <div><dt>"Right visas"</dt><dd>"{right_visas(outcomes)}"</dd></div>
      <div><dt>"Right homes"</dt><dd>"{right_homes(outcomes)}"</dd></div>
      <div><dt>"Gold stars"</dt><dd>"{gold_stars(outcomes)}"</dd></div>
    </dl>
  </section>
}
