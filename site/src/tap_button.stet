// A button that also takes a tap while another finger is down, for which a browser makes no click.
import browser

// It goes by touch events, since a browser sends no pointer events while any finger is scrolling.
pub view TapButton(on.press, children: view(), ...button) {
  var has_scrolled = false

  fn end_touch(event: BasicEvent) {
    if @has_scrolled or not lifts_inside(event) { return }

    // A lone finger would go on to click.
    event.prevent_default()
    on.press()
  }

  <button
    ...
    on.touchstart={@has_scrolled = false}
    on.pointercancel={@has_scrolled = true}
    on.touchend={end_touch(event)}
    on.click={on.press()}
  >
    children()
  </button>
}

fn lifts_inside(event: BasicEvent) -> Bool {
  lift = browser.event_of(event.handle)?.as<TouchEvent>() else panic("not a touch")
  box = lift.current_target?.as<browser.Element>()?.get_bounding_client_rect()
    else panic("no button")
  lift.changed_touches.any(
    touch => box.left <= touch.client_x <= box.right and box.top <= touch.client_y <= box.bottom
  )
}
