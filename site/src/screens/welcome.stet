import ../art/television { Television }
import ../game
import ../rules/week { Edition }
import ../rules/worlds { this_year }

pub view Welcome() {
  var edition: Edition? = Edition.of(1 + Random.below(9999))

  <main class="welcome">
    <div class="pitch">
      <p class="eyebrow">"Earth Border Service · {this_year}"</p>
      <h1>"Arrivals " <small>"from the"</small> " Reruns"</h1>
      <p>
        "Our old television has been leaking into space for fifty years. Now the viewers are here, in costume, and they speak only in quotations."
      </p>
      <p>
        "When one says "
        <q>"You’ve got until sundown,"</q>
        " it may just want a birthday party. Look up the scene, ask the right question, and stamp the right visa."
      </p>
      if game.is_save_unreadable {
        <p class="lost-week" role="alert">
          "Your saved week couldn’t be read. Reporting for duty will replace it."
        </p>
      }
      <form on.submit={if @edition is some(chosen) { game.start(chosen) }}>
        <button class="go" class.costly={game.is_save_unreadable} disabled={@edition is none}>
          "Report for duty"
        </button>
        <label>"Edition" <input inputmode="numeric" value={edit @edition}/></label>
      </form>
      <small role="status">
        if @edition is none {
          "Choose an edition from 1 to 9999."
        } else {
          "Each edition has its own episodes and visitors. Give a friend the number to play the same week."
        }
      </small>
    </div>
    <Television/>
  </main>
}
