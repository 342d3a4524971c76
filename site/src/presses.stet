// The second half of a double tap or click can land on a button that the first half brought there.
// Stet drops such a press for half a second. On a costly button, this drops it for a whole one.
import browser

// Give this class to any button that spends or clears something. The dialog's can't be given one.
const costly_buttons = ".costly, dialog .danger"

const double_press_ms = 1000.0

// A finger doesn't come down on quite the same point twice.
const spot_radius = 32.0

data Spot { x: F64, y: F64 }

// `under` is what lay at the spot, and `offered` is the costly buttons that the page then had.
data Press { spot: Spot, heard_ms: F64, under: browser.Element?, offered: List<browser.Element> }

var recent = List<Press>()

// A click doesn't say where or when its press began. A phone moves it to the nearest button, and a
// slow one may not get to it for a second or more.
var landing: (Spot, F64)? = none

pub fn land(x: F64, y: F64, at_ms: F64) { @landing = (Spot { x, y }, at_ms) }

// This listens to the whole window, since a notice's button is outside the page's own elements.
pub fn watch() {
  window.on_pointerdown(_ => @landing = none, capture: true)
  window.on_click(click => inspect(click), capture: true)
}

fn inspect(click: browser.PointerEvent) {
  is_by_keyboard = click.detail == 0
  if is_by_keyboard { return }

  now_ms = window.performance.now()
  (spot, began_ms) = @landing.take() else (Spot { x: click.client_x, y: click.client_y }, now_ms)
  @recent.retain(earlier => began_ms - earlier.heard_ms < double_press_ms)

  offered = document.query_selector_all(costly_buttons)
  if offered.first_where(each => each.contains(click.target?.as<Node>())) is some(button)
      and was_just_brought(button, spot) {
    click.stop_propagation()
    click.prevent_default()
  } else {
    @recent.push(Press { spot, heard_ms: now_ms, under: spot.element(), offered })
  }
}

// Whether a recent press near this spot made the button appear, or changed what lies there.
fn was_just_brought(button: browser.Element, spot: Spot) -> Bool {
  for press in @recent.reversed() {
    is_near = press.spot.is_near(spot)
    if not press.offered.any(each => each.is_same_node(button)) { return is_near }
    if is_near and press.spot.element()?.is_same_node(press.under) != true { return true }
  }

  false
}

fn Spot.is_near(self, other: Spot) -> Bool { (@x - other.x).hypot(@y - other.y) <= spot_radius }

fn Spot.element(self) -> browser.Element? { document.element_from_point(@x, @y) }
