// The stamp rack. Choosing a stamp and using it are two steps, because a visa can't be undone.
import icons { Icon }
import ../art/need_icon { NeedIcon }
import ../game
import ../rules/needs { Need }

pub view Stamps(issued: Need?, is_last_today: Bool) {
  var held: Need? = none

  <section class="stamps" aria-label="Visa stamps">
    <div class="rack">
      for need in Need.all {
        <button
          class="plain need-{need.name}"
          aria-pressed={if issued is none { @held == need } else { issued == need }}
          disabled={issued is not none}
          on.click={@held = need}
        >
          <span><NeedIcon need={need}/>"{need.label}"</span>
        </button>
      }
    </div>
    if issued is not none {
      <button class="go" autofocus on.click={game.move_on()}>
        if is_last_today { "Close the desk" } else { "Next visitor" }
        <Icon name={icons.arrow_right}/>
      </button>
    } else if @held is some(visa) {
      <button class="go" on.click={game.stamp(visa)}>
        <Icon name={icons.stamp}/>"Stamp the {visa.label} visa"
      </button>
    } else {
      <p>"Pick a stamp when you know what it wants."</p>
    }
  </section>
}
