import ../art/visa { Visa }
import ../rules/career { Ruling }
import ../rules/homes { Homes }
import ../rules/worlds { World }

pub view Passport(name: Str, homes: Homes, issued: Ruling?) {
  <section class="passport" aria-label="Passport">
    <dl>
      <div><dt class="eyebrow">"Name"</dt><dd>{name}</dd></div>
      match homes {
        :legible(home) => {
          <div>
            <dt class="eyebrow">"Home"</dt>
            <dd>"{home.label}, " <span>"{home.light_years} light-years"</span></dd>
          </div>
          <div><dt class="eyebrow">"Has seen TV up to"</dt><dd>"{home.latest_year()}"</dd></div>
        }
        :smudged(nearer, farther) => {
          <SmudgedHome heading="Home is either" home={nearer}/>
          <SmudgedHome heading="or" home={farther}/>
        }
      }
    </dl>
    if issued is some(ruling) {
      <div>
        <Visa need={ruling.visa}/>
        if ruling.home is some(home) { <p class="luggage">"Luggage to {home.label}"</p> }
      </div>
    } else {
      <p class="eyebrow unstamped">"No visa"</p>
    }
  </section>
}

view SmudgedHome(heading: Str, home: World) {
  <div class="smudged">
    <dt class="eyebrow">{heading}</dt>
    <dd>"{home.label}, " <span>"{home.light_years} light-years"</span></dd>
    <dd class="latest">"TV up to {home.latest_year()}"</dd>
  </div>
}
