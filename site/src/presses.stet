// The second half of a double tap or click can land on a button that the first half brought there.
// Stet drops such a press for half a second. On a costly button, this drops it for a whole one.
import browser

// Give this class to any button that spends or clears something. The dialog's can't be given one.
const costly_buttons = ".costly, dialog .danger"

const double_press_ms = 1000.0

// A finger doesn't come down on quite the same point twice.
const spot_radius = 32.0

data Spot { x: F64, y: F64 }

// Where and when a finger or the mouse came down. A click doesn't say that: a phone moves it to the
// nearest button, and a slow one may not get to it for a second or more.
data Landing { spot: Spot, at_ms: F64 }

// `under` is what lay at the spot, and `offered` is the costly buttons that the page then had.
data Press { spot: Spot, heard_ms: F64, under: browser.Element?, offered: List<browser.Element> }

var landing: Landing? = none
var recent = List<Press>()

// Wraps the whole page. Landings are heard by a handler, and not on the window as clicks are, since
// only a handler's time stamp follows a page test's clock.
pub view DoublePressGuard(children: view(), ...div) {
  <div
    on.mount={watch(element)}
    on.pointerdown={land(event.client_x, event.client_y, event.time_stamp)}
    ...
  >
    children()
  </div>
}

fn land(x: F64, y: F64, at_ms: F64) { @landing = Landing { spot: Spot { x, y }, at_ms } }

// This listens to the whole window, since a notice's button is outside the page's own elements.
fn watch(page: browser.Element) {
  // `land` doesn't hear a press out there, which mustn't inherit the landing of an earlier scroll.
  // So each press is left to just one of the two, and it doesn't matter which runs first.
  window.on_pointerdown(down => if not is_within(down, page) { @landing = none }, capture: true)
  window.on_click(click => inspect(click), capture: true)
}

fn inspect(click: browser.PointerEvent) {
  is_by_keyboard = click.detail == 0
  if is_by_keyboard { return }

  now_ms = window.performance.now()
  clicked = Spot { x: click.client_x, y: click.client_y }
  began = @landing.take() else Landing { spot: clicked, at_ms: now_ms }
  @recent.retain(earlier => began.at_ms - earlier.heard_ms < double_press_ms)

  offered = document.query_selector_all(costly_buttons)
  if offered.first_where(each => is_within(click, each)) is some(button)
      and was_just_brought(button, began.spot) {
    click.stop_propagation()
    click.prevent_default()
  } else {
    @recent.push(Press { spot: began.spot, heard_ms: now_ms, under: began.spot.element(), offered })
  }
}

fn is_within(event: browser.PointerEvent, element: browser.Element) -> Bool {
  element.contains(event.target?.as<Node>())
}

// Whether a recent press near this spot made the button appear, or changed what lies there.
fn was_just_brought(button: browser.Element, spot: Spot) -> Bool {
  for press in @recent.reversed() {
    is_near = press.spot.is_near(spot)

    // Going back, the first press that lacked the button is the one that made it. No earlier press
    // can have brought it, so the search ends here, even if this one was far away.
    if not press.had(button) { return is_near }

    // The button was already somewhere, and this press may have moved it here. If it didn't, or was
    // far away, the search goes on, so that a stray touch between the two halves hides nothing.
    if is_near and press.has_changed_spot() { return true }
  }

  false
}

fn Press.had(self, button: browser.Element) -> Bool {
  @offered.any(each => each.is_same_node(button))
}

fn Press.has_changed_spot(self) -> Bool { @spot.element()?.is_same_node(@under) != true }

fn Spot.is_near(self, other: Spot) -> Bool { (@x - other.x).hypot(@y - other.y) <= spot_radius }

fn Spot.element(self) -> browser.Element? { document.element_from_point(@x, @y) }
