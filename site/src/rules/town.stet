// An invented town. Two branches meet at Union Square, cross the river as one road, and part again
// at Central Station. Only the buses that run toward the harbor and the airport are followed.

// `step` counts the stops from the top of the line, and `side` is -1 or 1 on a branch.
pub table Stop | title: Str        | step: Int | side: Int {
  northgate    | "Northgate"       | 0         | -1
  alder_park   | "Alder Park"      | 1         | -1
  mill_road    | "Mill Road"       | 2         | -1
  westfield    | "Westfield"       | 0         | 1
  cannery      | "Cannery"         | 1         | 1
  brick_lane   | "Brick Lane"      | 2         | 1
  union_square | "Union Square"    | 3         | 0
  market       | "Market"          | 4         | 0
  north_bank   | "North Bank"      | 5         | 0
  south_bank   | "South Bank"      | 6         | 0
  library      | "Library"         | 7         | 0
  central      | "Central Station" | 8         | 0
  stadium      | "Stadium"         | 9         | -1
  fairground   | "Fairground"      | 10        | -1
  airport      | "Airport"         | 11        | -1
  university   | "University"      | 9         | 1
  hospital     | "Hospital"        | 10        | 1
  harbor       | "Harbor"          | 11        | 1
}

pub table Route | number: Int | first_stop: Stop | last_stop: Stop | minutes_apart: Int {
  four          | 4           | :northgate       | :harbor         | 16
  nine          | 9           | :westfield       | :harbor         | 16
  twenty_two    | 22          | :northgate       | :airport        | 8
}

pub fn Route.serves(self, stop: Stop) -> Bool {
  if stop.side == 0 { return true }
  end = if stop.step < Stop.union_square.step { @first_stop } else { @last_stop }
  stop.side == end.side
}

// The route's stops, in the order that a bus reaches them.
pub fn Route.stops(self) -> List<Stop> { Stop.all.filter(stop => @serves(stop)) }
