// When a click or a tap takes its own button away, the rest of a double press would land on
// whatever is underneath. This stops it at the window, so that no handler has to allow for it.
import browser

// The views' markup decides what's ignored. A view marks whatever acts as a press goes down, and
// any button inside a question or a notice is an answer. The dialog and the toasts are Stet's.
const acts_on_press = "[data-acts-on-press]"
const question_or_notice = "dialog, .toast, [role=alert]"

const time_limit = 500ms
const pixel_limit = 40.0

// `is_answer` is for a button of a question or a notice.
data Click { button: Element, is_answer: Bool, x: F64, y: F64 }

// A click on a button, until its time is up, or there's a key or another press that counts.
var recent_click: Click? = none
var is_ignoring_press = false

// Stet guards a button that takes another's place, but not what acts as a press goes down.
fn Click.is_doubled_by(self, press: browser.PointerEvent) -> Bool {
  is_near = (press.client_x - @x).hypot(press.client_y - @y) <= pixel_limit
  acts_at_once = press.target_element?.closest(acts_on_press) is not none
  is_near and not @button.is_connected and (@is_answer or acts_at_once)
}

fn ignore(event: Event) {
  event.stop_propagation()
  event.prevent_default()
}

fn hear_press(event: browser.PointerEvent) {
  @is_ignoring_press = @recent_click is some(click) and click.is_doubled_by(event)
  if @is_ignoring_press { ignore(event) } else { @recent_click = none }
}

fn hear_click(event: browser.PointerEvent) {
  is_from_key = event.detail == 0
  if is_from_key { return }
  if @is_ignoring_press {
    ignore(event)
  } else if event.target_element?.closest("button") is some(button) {
    is_answer = button.closest(question_or_notice) is not none
    @recent_click = Click { button, is_answer, x: event.client_x, y: event.client_y }
  }
}

// This goes by a timer and not the clock, since a busy page hears a press late, but before a timer.
task wait_out_click {
  run while @recent_click is not none

  // A slider follows the touch itself. This listener delays scrolling, so it lasts only this long.
  window.on_touchstart(
    event => if @is_ignoring_press { ignore(event) },
    capture: true,
    passive: false,
  )
  await sleep(time_limit)
  @recent_click = none
}

pub fn ignore_double_presses() {
  window.on_pointerdown(event => hear_press(event), capture: true)
  window.on_click(event => hear_click(event), capture: true)
  window.on_keydown(_ => @recent_click = none, capture: true)
}
