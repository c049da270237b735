// What a drag is on the map, the hours' bars and the grid alike. It starts with the main button or
// a finger, and until it ends, only that pointer counts. Escape, or the browser's taking any
// pointer away, cancels it. Each chart's own file says what a drag there does to the choices.
import ../rules/hours { first_hour, hour_count }

// `T` is what the chart remembers while a drag is under way.
pub type Drag<T: Copy> { pointer: Int = 0, pub readonly state: T? = none }

pub fn Drag.new() -> Drag<T> { Drag {} }

// A press of another button, or of a second pointer, starts nothing and returns false.
pub fn Drag.start(edit self, event: PointerEvent, take state: T) -> Bool {
  if event.button != 0 or @state is not none { return false }
  @pointer = event.id
  @state = state
  true
}

// The state of the drag that the event's pointer is making, if it's making one.
pub fn Drag.made_by(self, event: PointerEvent) -> T? {
  if event.id == @pointer { @state } else { none }
}

pub fn Drag.update(edit self, take state: T) {
  require @state is not none

  @state = state
}

// Ends any drag that's under way, and returns its state.
pub fn Drag.end(edit self) -> T? { @state.take() }

// For a chart that has a column for each hour. Beyond either side, it's the nearest.
pub fn hour_under(event: PointerEvent) -> Int {
  first_hour + (event.x / event.width * F64(hour_count)).to_int_clamped(0, hour_count - 1)
}
