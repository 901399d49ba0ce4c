// Two fingers belong to the browser, which zooms with them.
import browser

var first_finger = 0

// A second finger starts nothing, and cancels the first one's drag, on the pond or in the line-up.
// Once no drag is holding the page still, the browser takes over.
pub fn leave_to_the_browser() {
  window.on_pointerdown(event => hear_press(event), capture: true)
}

fn hear_press(event: browser.PointerEvent) {
  if event.pointer_type != "touch" { return }
  if event.is_primary {
    @first_finger = event.pointer_id
  } else {
    event.stop_propagation()
    cancel(@first_finger)
  }
}

action cancel(finger: Int) {
  overlap if running

  _ = await document.dispatch_event(
    browser.PointerEvent("pointercancel", pointer_id: finger, bubbles: true)
  )
}
