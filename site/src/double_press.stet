// Keeps the second half of a double click or tap off whatever the first half uncovered. Stet does
// that for controls, but the floor isn't one.
import browser
import page

// The halves of a double press are no further apart than this, in time and in pixels.
const max_delay = 750ms
const max_mouse_slip = 6.0
const max_finger_slip = 40.0

// `scene` is the dialog, or the stage of a screen, that the click was in.
data Click { scene: Element, x: F64, y: F64 }

var recent_click: Click? = none

// Whether the latest press was such a second half.
pub var is_dropping = false

// The window hears each event before anything on the page does.
pub fn listen() {
  window.on_pointerdown(event => begin_press(event), capture: true)
  window.on_mousedown(event => drop_rest(event), capture: true)
  window.on_click(event => end_press(event), capture: true)
  window.on_dblclick(event => drop_rest(event), capture: true)
}

// A slider answers the touch itself. Such a listener slows scrolling, so it's only there if needed.
task listen_to_touches {
  run while @recent_click is not none

  window.on_touchstart(
    event => if @is_dropping { event.prevent_default() },
    capture: true,
    passive: false,
  )
}

fn begin_press(event: browser.PointerEvent) {
  max_slip = if event.pointer_type == "mouse" { max_mouse_slip } else { max_finger_slip }
  @is_dropping = @recent_click is some(first)
    and not first.scene.is_connected
    and not page.exists("dialog")
    and (event.client_x - first.x).hypot(event.client_y - first.y) <= max_slip

  if @is_dropping { event.stop_propagation() }
}

fn end_press(event: MouseEvent) {
  if @is_dropping { return drop_rest(event) }
  scene = event.target_element?.closest("dialog, .stage") else return
  remember(Click { scene, x: event.client_x, y: event.client_y })
}

// A click that a key made has a `detail` of 0.
fn drop_rest(event: MouseEvent) {
  if not @is_dropping or event.detail == 0 { return }
  event.prevent_default()
  event.stop_propagation()
}

action remember(click: Click) {
  restart if running

  @recent_click = click

  // A large design is slow to open, and the second half isn't heard until it has.
  _ = await Window.next_frame()
  await sleep(max_delay)
  @recent_click = none
}
