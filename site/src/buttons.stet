// The buttons that take a second finger. A browser makes no click for a tap while another finger is
// down, so a plain <button> only suits a screen where nobody can be steering. Otherwise:
//
// - A move in the game, such as a flip, is a PressButton. It acts on the press, since the timing
//   counts.
// - Anything else, such as Pause, is a TapButton. It acts on the lift, as a click does, so a finger
//   can slide off it, or scroll from it, and press nothing.
import browser
import icons { Icon }
import ./game
import ./sound

// These are the browser's numbers. A finger counts as the left button.
pub const left_button = 0
pub const right_button = 2

// A pointer's click comes after its press, and is ignored. A click with no count comes from the
// keyboard or a screen reader.
pub view PressButton(on.press, children: view(), ...button) {
  <button
    ...
    on.pointerdown={if event.button == left_button { on.press() }}
    on.click={if event.click_count == 0 { on.press() }}
  >
    children()
  </button>
}

// It goes by touch events, since a browser sends no pointer events while any finger is scrolling.
pub view TapButton(on.press, children: view(), ...button) {
  var has_scrolled = false

  fn end_touch(event: BasicEvent) {
    if @has_scrolled or not lifts_inside(event) { return }

    // A lone finger would go on to click.
    event.prevent_default()
    on.press()
  }

  <button
    ...
    on.touchstart={@has_scrolled = false}
    on.pointercancel={@has_scrolled = true}
    on.touchend={end_touch(event)}
    on.click={on.press()}
  >
    children()
  </button>
}

fn lifts_inside(event: BasicEvent) -> Bool {
  lift = browser.event_of(event.handle)?.as<TouchEvent>() else panic("not a touch")
  box = lift.current_target?.as<browser.Element>()?.get_bounding_client_rect()
    else panic("no button")
  lift.changed_touches.any(
    touch => box.left <= touch.client_x <= box.right and box.top <= touch.client_y <= box.bottom
  )
}

// A finger that was down before a pause would click whatever the dialog has put under it. So this
// is for `on.touchend` on each part of the page that's behind the dialog.
pub fn ignore_lift_in_pause(event: BasicEvent) {
  if game.phase == :paused { event.prevent_default() }
}

pub view MuteButton() {
  <TapButton
    class="icon ghost"
    aria-label="Mute"
    aria-pressed={sound.is_muted.value}
    on.press={sound.toggle_mute()}
  >
    <Icon name={if sound.is_muted.value { icons.volume_x } else { icons.volume_2 }}/>
  </TapButton>
}
