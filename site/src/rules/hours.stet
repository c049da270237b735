// Times of day, and the range of hours that a reader brushes.

pub const latest_second = 2 * 86_400

// Seconds since the midnight that begins a service day, which may run on past the next one.
pub type Second = Int where 0 <= it <= latest_second

pub const first_hour = 6
pub const last_hour = 22
pub const hour_count = last_hour - first_hour

// From the start of the hour `from` up to, but not including, the start of the hour `to`.
pub data Hours { from: Int, to: Int } where first_hour <= from < to <= last_hour

pub const whole_day = Hours { from: first_hour, to: last_hour }

pub fn Hours.start(self) -> Second { @from * 3600 }
pub fn Hours.end(self) -> Second { @to * 3600 }
pub fn Hours.has_hour(self, hour: Int) -> Bool { @from <= hour < @to }

pub spec fn is_in_hours(second: Int, hours: Hours) -> Bool {
  hours.from * 3600 <= second < hours.to * 3600
}

// Whether a bus that came at this second came in the hours. The average gap and the share of buses
// that are bunched both ask this, so that they go by the same buses.
pub fn Hours.has_second(self, second: Second) -> Bool {
  claim result == is_in_hours(second, self)

  // A bus that comes on the hour belongs to the hour that it begins.
  claim result == (@from <= second / 3600 < @to)

  @start() <= second < @end()
}

// Both hours and all that lie between them. An hour that's off either end of the day stops there.
pub fn Hours.spanning(one: Int, other: Int) -> Hours {
  Hours {
    from: min(one, other).clamp(first_hour, last_hour - 1),
    to: max(one, other).clamp(first_hour, last_hour - 1) + 1,
  }
}

pub fn each_hour() -> List<Hours> {
  claim result.size == 16 and every i, hour in result { hour.from == 6 + i and hour.to == 7 + i }

  List.filled_by(hour_count, i => Hours.spanning(first_hour + i, first_hour + i))
}

expect Hours.spanning(9, 7) == Hours { from: 7, to: 10 }
expect Hours.spanning(-3, 40) == whole_day
expect each_hour().size == 16 and each_hour().last() == Hours { from: 21, to: 22 }
