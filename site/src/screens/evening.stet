import ../post/postcard { Postcards }
import ../rules/calendar { Day }
import ../rules/outcomes { Outcome }
import ../rules/tallies { right_visas }

pub view Evening(day: Day, outcomes: [Outcome], on.done) {
  <main class="spread">
    <hgroup>
      <h2>"The evening post"</h2>
      <p>
        "You understood {right_visas(outcomes)} of {day.label}’s {outcomes.size} visitors. A gold star marks a case that you settled with one question."
      </p>
    </hgroup>
    <Postcards outcomes={outcomes}/>
    <button class="go" on.click={on.done()}>
      if day is :friday | :saturday { "See your review" } else { "On to tomorrow" }
    </button>
  </main>
}
