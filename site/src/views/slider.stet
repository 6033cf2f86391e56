// Every slider on the page is one of these. A browser moves its own slider the moment that a finger
// lands on it, before anyone can tell whether the finger is there to scroll. So this one holds the
// new value back until the touch has turned out to be a tap or a sideways drag.
import browser

// A browser has decided whether to scroll by the time that a finger has gone this many pixels.
const slop = 16.0

type Gesture = undecided | sliding | scrolling

// `x`, `y`, `scroll_y` and `before` are how things stood when the finger landed. `wanted` is the
// value that's under it now.
data Touch { x: F64, y: F64, scroll_y: F64, before: Int, wanted: Int, gesture: Gesture }

pub view Slider(setting: Int, on.set: Int, ...input) {
  var touch: Touch? = none

  fn set(wanted: Int) {
    if wanted != setting { on.set(wanted) }
  }

  fn land(event: PointerEvent) {
    if not event.touch and not event.pen {
      @touch = none
    } else if event.touch and @touch is not none {
      give_up()
    } else {
      @touch = Touch {
        x: event.client_x,
        y: event.client_y,
        scroll_y: window.scroll_y,
        before: setting,
        wanted: setting,
        gesture: :undecided,
      }
    }
  }

  fn follow(event: PointerEvent) {
    edit held = @touch else return
    (across, down) = ((event.client_x - held.x).abs(), (event.client_y - held.y).abs())
    if held.gesture != :undecided or max(across, down) < slop { return }
    held.gesture = if across > down { :sliding } else { :scrolling }
    if held.gesture == :sliding { set(held.wanted) }
  }

  fn hear(wanted: Int) {
    edit held = @touch else return on.set(wanted)
    held.wanted = wanted
    if held.gesture == :sliding { on.set(wanted) }
  }

  // A finger that only stopped a coasting page isn't a tap.
  fn lift(event: PointerEvent) {
    if @touch is some(held) and held.gesture == :undecided and window.scroll_y == held.scroll_y {
      set(held.wanted)
    }

    if event.pen { @touch = none }
  }

  fn give_up() {
    held = @touch else return
    if held.gesture == :sliding { set(held.before) }
    @touch = Touch { ..held, gesture: :scrolling }
  }

  // The browser goes on moving its slider after it has begun to scroll and canceled the pointer.
  // So a touch lasts until the last finger has really gone.
  fn watch_fingers(element: HTMLElement) {
    element.on_touchend(event => if event.target_touches.is_empty() { @touch = none })
    element.on_touchcancel(_ => @touch = none)
  }

  <input
    type="range"
    value={setting}
    on.input={hear(value)}
    on.pointerdown={land(event)}
    on.pointermove={follow(event)}
    on.pointerup={lift(event)}
    on.pointercancel={give_up()}
    on.keydown={@touch = none}
    on.mount={watch_fingers(element)}
    ...
  />
}
