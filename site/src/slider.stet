// A slider that a finger can scroll past.
import browser
import ./typing { leave_field, swallow_tap }

type Finger = lifted | landed(x: F64, y: F64) | dragging | scrolling

// Chromium moves a slider as soon as a finger lands on it, even if that finger then scrolls the
// page. So a finger only counts once it has gone sideways, and a tap does nothing.
pub view Slider(label: Str, number: Int, most: Int, on.slide: Int, step: Int = 1) {
  var finger = Finger.lifted

  fn follow(handle: EventHandle) {
    event = browser.event_of(handle)?.as<TouchEvent>() else panic("this handles touches")
    touch = event.target_touches.first() else return lift(handle)
    (x, y) = (touch.client_x, touch.client_y)
    match @finger {
      :lifted => @finger = :landed(x, y)
      :landed(from_x, from_y) if (x - from_x).abs() > (y - from_y).abs() => {
        @finger = :dragging
        leave_field()
      }
      else => {}
    }
  }

  fn lift(handle: EventHandle) {
    if @finger is :landed(..) { swallow_tap(handle) }
    @finger = :lifted
  }

  <input
    type="range"
    aria-label={label}
    min="0"
    max={most}
    step={step}
    value={number}
    on.input={if @finger is :lifted | :dragging { on.slide(value) }}
    on.pointerdown={if not event.touch and not event.pen { leave_field() }}
    on.pointercancel={if @finger != :lifted { @finger = :scrolling }}
    on.touchstart={follow(event.handle)}
    on.touchmove={follow(event.handle)}
    on.touchend={follow(event.handle)}
    on.touchcancel={@finger = :lifted}
  />
}
