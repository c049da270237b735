// An invented town. Two branches meet at Union Square, cross the river as one road, and part again
// at Central Station. Only the buses that run toward the harbor and the airport are followed.

// `step` counts the stops from the top of the line, and `side` is -1 or 1 on a branch.
pub table Stop | title: Str        | step: Int | side: Int {
  northgate    | "Northgate"       | 0         | -1
  alder_park   | "Alder Park"      | 1         | -1
  mill_road    | "Mill Road"       | 2         | -1
  westfield    | "Westfield"       | 0         | 1
  cannery      | "Cannery"         | 1         | 1
  brick_lane   | "Brick Lane"      | 2         | 1
  union_square | "Union Square"    | 3         | 0
  market       | "Market"          | 4         | 0
  north_bank   | "North Bank"      | 5         | 0
  south_bank   | "South Bank"      | 6         | 0
  library      | "Library"         | 7         | 0
  central      | "Central Station" | 8         | 0
  stadium      | "Stadium"         | 9         | -1
  fairground   | "Fairground"      | 10        | -1
  airport      | "Airport"         | 11        | -1
  university   | "University"      | 9         | 1
  hospital     | "Hospital"        | 10        | 1
  harbor       | "Harbor"          | 11        | 1
}

pub table Route | number: Int | first_stop: Stop | last_stop: Stop | minutes_apart: Int {
  four          | 4           | :northgate       | :harbor         | 16
  nine          | 9           | :westfield       | :harbor         | 16
  twenty_two    | 22          | :northgate       | :airport        | 8
}

// Whether the route's leaflet lists the stop. Claims ask this, and the code works it out from the
// tables above, so a slip in either one shows.
pub spec fn is_listed(route: Route, stop: Stop) -> Bool {
  match stop {
    :northgate | :alder_park | :mill_road => route is :four | :twenty_two
    :westfield | :cannery | :brick_lane => route == :nine
    :union_square | :market | :north_bank | :south_bank | :library | :central => true
    :stadium | :fairground | :airport => route == :twenty_two
    :university | :hospital | :harbor => route is :four | :nine
  }
}

pub fn Route.serves(self, stop: Stop) -> Bool {
  claim result == is_listed(self, stop)

  if stop.side == 0 { return true }
  end = if stop.step < Stop.union_square.step { @first_stop } else { @last_stop }
  stop.side == end.side
}

// The route's stops, in the order that a bus reaches them.
pub fn Route.stops(self) -> List<Stop> {
  claim every stop: Stop { result.has(stop) == is_listed(self, stop) }

  // It runs from its first stop to its last one step at a time, so it's never on both branches.
  claim result.first() == @first_stop and result.last() == @last_stop
  claim every i, stop in result { stop.step == i }

  Stop.all.filter(stop => @serves(stop))
}
