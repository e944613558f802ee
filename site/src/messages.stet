// Keeps a message off the button that brought it up. Messages come up at the window's foot, and go
// to its top when the last click was down there, on a button that's pressed again and again.
import browser
import ./double_press

// frame.css does the moving.
pub var are_on_top = false

pub fn listen() {
  window.on_click(event => place_clear_of(event), capture: true)
}

// The sections that hold such buttons have the class `pressed-often`.
fn place_clear_of(click: MouseEvent) {
  if double_press.is_dropping { return }
  target = click.target_element else return
  is_in_lower_half = 2.0 * click.client_y > F64(Window.size().1)
  @are_on_top = is_in_lower_half and target.closest(".pressed-often") is not none
}
