// The toasts. One can appear, or move, under a finger that has just pressed something else.
import browser
import widgets/toasts

// This keeps the event, since a test moves to Chromium as soon as a position is read.
data Tap { click: browser.PointerEvent, at: MonotonicTime }

// A tap that begins within a second and a half counts, and it may take half a second to end.
const repeat_time = 2s
const finger_width = 48.0

fn Tap.repeats(self, first: Tap) -> Bool {
  @at - first.at <= repeat_time
    and (@click.client_x - first.click.client_x).abs() <= finger_width
    and (@click.client_y - first.click.client_y).abs() <= finger_width
}

// Draws the toasts over `children`. A second tap on a spot there never presses a toast's button.
pub view WithToasts(children: view()) {
  var latest: Tap? = none

  fn stop_if_repeated(click: browser.PointerEvent) {
    if click.detail == 0 { return }  // It was a key.

    tap = Tap { click, at: Clock.monotonic() }
    if click.target_element?.closest(".toasts") is none {
      @latest = tap
    } else if @latest is some(first) and tap.repeats(first) {
      click.stop_propagation()
    }
  }

  <div on.mount={element.on_click(click => stop_if_repeated(click), capture: true)}>
    // These come first so that style.css can move them for what follows.
    <div class="notices"><toasts.ToastList/></div>
    children()
  </div>
}
