// The second half of a double click or tap does nothing to what the first half uncovered, or
// scrolled under it. Stet sees to that from one click to the next, and this file corrects it twice:
// - The paper goes by the pointer, and a tap on it may send no click, so Stet can miss a stray
//   press when one of the halves is there. `is_stray` catches those.
// - Stet also drops a quick tap on a workshop panel that the player has scrolled to the last tap's
//   place. `are_panel_taps_meant` lets those through.
import browser
import page
import ./rules/plane { Point }

const double_press_ms = 500.0
const double_press_pixels = 40.0

// This keeps the browser's event, and not its point, since a test that reads one needs Chromium.
data Press { event: browser.MouseEvent, is_on_paper: Bool, time_stamp: F64 }

// The end of the latest press that counted.
var last: Press? = none

// Whether a stray press has just ended away from the paper, and its click has yet to come.
var is_click_stray = false

// Whether the latest click was a tap in the workshop that left the strip still. If the next lands
// on another panel in the same place, then the player has scrolled it there.
pub var are_panel_taps_meant = false

fn is_paper(element: browser.Element?) -> Bool { element?.closest(".tabletop") is not none }

fn Press.new(event: PointerEvent) -> Press {
  own = browser.event_of(event.handle)?.as<browser.MouseEvent>() else panic("its handler has ended")
  Press { event: own, is_on_paper: is_paper(own.target_element), time_stamp: event.time_stamp }
}

fn Press.point(self) -> Point { Point { x: @event.client_x, y: @event.client_y } }

// Whether this is of a double press's second half, and the paper has come or gone under it.
pub fn is_stray(event: PointerEvent) -> Bool {
  (first, second) = (@last else return false, Press(event))
  second.is_on_paper != first.is_on_paper
    and second.time_stamp - first.time_stamp <= double_press_ms
    and second.point().distance(first.point()) <= double_press_pixels
    and is_paper(document.element_from_point(first.point().x, first.point().y)) != first.is_on_paper
}

// This has to hear the end of every press on the page, before its click.
pub fn hear_release(event: PointerEvent) {
  (press, is_ignored) = (Press(event), is_stray(event))
  @is_click_stray = is_ignored and not press.is_on_paper
  if not is_ignored { @last = press }
}

task follow_clicks { document.on_click(hear_click, capture: true) }

fn hear_click(click: browser.PointerEvent) {
  is_stray_now = replace(edit @is_click_stray, false)

  // A click that a key makes has no count, and is no half of a double press.
  if click.detail == 0 { return }
  if is_stray_now { click.stop_propagation() }
  @are_panel_taps_meant =
    click.pointer_type == "touch" and click.target_element?.closest(".workshop") is not none
  if @are_panel_taps_meant { see_if_strip_moves() }
}

action see_if_strip_moves() {
  restart if running

  before = page.rect("#workbench")

  // This lets the tap take effect.
  await sleep(0s)
  if page.rect("#workbench") != before { @are_panel_taps_meant = false }
}
