// A slider that a finger can scroll the page over. The browser moves a plain one as soon as a
// finger lands on it, before it knows what that finger is going to do.

// A finger that goes further than this many pixels has shown the browser whether it's scrolling.
const tap_radius = 15.0

type Touch =
  | absent
  // `held` is where the slider will go, unless the page scrolls.
  | undecided(start_x: F64, start_y: F64, held: F64?)
  | dragging
  | scrolling

pub view Slider(position: F64, on.slide: F64, ...input) {
  var touch = Touch.absent

  fn press(pointer: PointerEvent) {
    can_scroll = pointer.touch or pointer.pen
    @touch = if can_scroll { :undecided(pointer.client_x, pointer.client_y, none) } else { :absent }
  }

  fn follow(pointer: PointerEvent) {
    :undecided(start_x, start_y, _) = @touch else return
    (across, down) = (pointer.client_x - start_x, pointer.client_y - start_y)
    if across.abs() > max(down.abs(), tap_radius) { accept(:dragging) }
  }

  fn accept(next: Touch) {
    if @touch is :undecided(_, _, some(held)) { on.slide(held) }
    @touch = next
  }

  fn slide(wanted: F64) {
    match @touch {
      :absent | :dragging => on.slide(wanted)
      :undecided(start_x, start_y, _) => @touch = :undecided(start_x, start_y, wanted)
      :scrolling => {}
    }
  }

  <input
    type="range"
    style.touch-action="pan-y"
    value={position}
    on.input={slide(value)}
    on.pointerdown={press(event)}
    on.pointermove={follow(event)}
    on.pointerup={accept(:absent)}
    on.pointercancel={if @touch != :absent { @touch = :scrolling }}
    on.touchend={@touch = :absent}
    on.keydown={@touch = :absent}
    ...
  />
}
