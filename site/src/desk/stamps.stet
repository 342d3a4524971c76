// The stamp rack. Choosing a stamp and using it are two steps, because a visa can't be undone.
import icons { Icon }
import ../art/need_icon { NeedIcon }
import ../game
import ../rules/career { Ruling }
import ../rules/homes { Homes }
import ../rules/needs { Need }
import ../rules/worlds { World }

pub view Stamps(homes: Homes, issued: Ruling?, is_last_today: Bool) {
  var held: Need? = none
  var home: World? = none

  <section class="stamps" aria-label="Visa stamps">
    <div class="rack">
      for need in Need.all {
        <button
          class="plain need-{need.name}"
          aria-pressed={if issued is none { @held == need } else { issued?.visa == need }}
          disabled={issued is not none}
          on.click={@held = need}
        >
          <span><NeedIcon need={need}/>"{need.label}"</span>
        </button>
      }
    </div>
    if homes is :smudged(nearer, farther) {
      <div class="tags" role="group" aria-label="Home">
        for world in [nearer, farther] {
          <button
            class="plain"
            aria-pressed={if issued is none { @home == world } else { issued?.home == world }}
            disabled={issued is not none}
            on.click={@home = world}
          >
            <Icon name={icons.luggage}/>"{world.label}"
          </button>
        }
      </div>
    }
    if issued is not none {
      <button class="go" autofocus on.click={game.move_on()}>
        if is_last_today { "Close the desk" } else { "Next visitor" }
        <Icon name={icons.arrow_right}/>
      </button>
    } else if @held is some(visa) and (@home is not none or homes is :legible(_)) {
      <button class="go costly" on.click={game.stamp(visa, @home)}>
        <Icon name={icons.stamp}/>
        if @home is some(world) {
          "Stamp {visa.label} and {world.label}"
        } else {
          "Stamp the {visa.label} visa"
        }
      </button>
    } else if homes is :smudged(_, _) {
      <p>"Pick a stamp and a home when you know both."</p>
    } else {
      <p>"Pick a stamp when you know what it wants."</p>
    }
  </section>
}
