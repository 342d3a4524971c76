import ../art/visa { Visa }
import ../rules/needs { Need }
import ../rules/worlds { World }

pub view Passport(name: Str, world: World, issued: Need?) {
  <section class="passport" aria-label="Passport">
    <dl>
      <div><dt class="eyebrow">"Name"</dt><dd>{name}</dd></div>
      <div>
        <dt class="eyebrow">"Home"</dt>
        <dd>"{world.label}, " <span>"{world.light_years} light-years"</span></dd>
      </div>
      <div><dt class="eyebrow">"Has seen TV up to"</dt><dd>"{world.latest_year()}"</dd></div>
    </dl>
    if issued is some(need) {
      <Visa need={need}/>
    } else {
      <p class="eyebrow unstamped">"No visa"</p>
    }
  </section>
}
