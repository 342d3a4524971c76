import ../art/visa { Visa }
import ../rules/career { Ruling }
import ../rules/worlds { World }

pub view Passport(name: Str, homes: [World], issued: Ruling?) {
  <section class="passport" aria-label="Passport">
    <dl>
      <div><dt class="eyebrow">"Name"</dt><dd>{name}</dd></div>
      if homes is [world] {
        <div>
          <dt class="eyebrow">"Home"</dt>
          <dd>"{world.label}, " <span>"{world.light_years} light-years"</span></dd>
        </div>
        <div><dt class="eyebrow">"Has seen TV up to"</dt><dd>"{world.latest_year()}"</dd></div>
      } else {
        for place, home in homes key place {
          <div class="smudged">
            <dt class="eyebrow">
              if place == 0 { "Home is either" } else { "or" }
            </dt>
            <dd>"{home.label}, " <span>"{home.light_years} light-years"</span></dd>
            <dd class="latest">"TV up to {home.latest_year()}"</dd>
          </div>
        }
      }
    </dl>
    if issued is some(ruling) {
      <div>
        <Visa need={ruling.visa}/>
        if ruling.home is some(home) { <p class="luggage">"Luggage to {home.label}"</p> }
      </div>
    } else {
      <p class="eyebrow unstamped">"No visa"</p>
    }
  </section>
}
