const double_tap_ms = 500.0

// A button on which a double click or a double tap is one press.
pub view OnceButton(on.press, children: view(), ...button) {
  var last_tap_ms: F64? = none

  // A browser counts the clicks of a mouse, but may call each tap of a finger the first.
  fn count_once(press: PointerEvent) {
    is_second_tap =
      press.touch and @last_tap_ms is some(last) and press.time_stamp - last < double_tap_ms
    if press.touch { @last_tap_ms = press.time_stamp }
    if press.click_count > 1 or is_second_tap { return }

    on.press()
  }

  <button type="button" on.click={count_once(event)} ...>children()</button>
}
