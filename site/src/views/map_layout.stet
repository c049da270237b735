// Where things go on the map of the routes, which runs from top to bottom.
import ../rules/town { Route, Stop }

pub const width = 300.0
pub const height = 346.0

pub data Point { x: F64, y: F64 }

pub fn place(stop: Stop) -> Point {
  Point { x: width / 2.0 + F64(stop.side) * 32.0, y: 13.0 + F64(stop.step) * 29.0 }
}

// Routes run side by side, in an order that keeps them from crossing.
pub table lane(route: Route) -> F64 {
  :twenty_two => -5.0
  :four       => 0.0
  :nine       => 5.0
}

// The `points` of a line through the stops.
pub fn line_through(stops: [Stop], shift: F64 = 0.0) -> Text {
  stops.map(stop => "{place(stop).x + shift},{place(stop).y}").join(" ")
}

// The row decides first, so that a stop's name is as good to press as its dot.
pub fn nearest_stop(point: Point) -> Stop {
  Stop.all.min_by(stop => {
    (dx, dy) = (place(stop).x - point.x, place(stop).y - point.y)
    (dy.abs().to_int_clamped(), dx.abs().to_int_clamped())
  }) else panic("the town has stops")
}

expect nearest_stop(Point { x: 290.0, y: place(:market).y + 10.0 }) == :market
expect nearest_stop(Point { x: 160.0, y: -50.0 }) == :westfield
expect nearest_stop(Point { x: 0.0, y: 999.0 }) == :airport
