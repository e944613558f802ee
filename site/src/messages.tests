// A message mustn't come up over the button that's being pressed.
import test_tabs { css, wait }
import ./devices { Device, middle_of, press_at, scroll_about }

with test_tabs

test "a message that a press brings up doesn't cover its button, at the window's foot or its top" {
  set_time_limit(3m)
  (button, message) = each(
    ("Surprise me", "The search found no other weave for these dots."),
    ("None", "Your changes couldn't be saved on this device."),
  )

  device = Device(each(320, 844), 300, has_touch: true)
  tab = device.open(address: "/#3.mirror.AAAAAQAAAA")
  tab.set_frame_rate(10)
  tab.set_storage_full(true)
  tab.hover(button)
  height = each(70.0, 155.0, 250.0)
  scroll_about(tab, button, middle_of(tab.bounding_box(button)).y - height, device)
  at = middle_of(tab.bounding_box(button))
  expect at.y.is_near(height, 2.0)
  press_at(tab, at, by_finger: true)
  wait(1s)
  expect tab.is_visible(message)
  expect not tab.bounding_boxes(css(".toast, #notices")).any(box => at.is_in(box))
}
