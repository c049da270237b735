// A slow, plain model of the page's figures, which sends riders to the stop one at a time. It reads
// the same invented month as the page, and shares none of the code that measures it.
import ./rules/invent { invent_month }
import ./rules/remedies { Remedy }
import ./rules/town { Route, Stop }
import ./rules/trips { Day, Times }

// The defaults are what the page opens with.
pub data Question {
  from: Stop = :south_bank,
  to: Stop = :hospital,
  routes: List<Route> = [:four, :nine],
  first_hour: Int = 16,
  end_hour: Int = 19,
  month: Int = 1,
  remedies: List<Remedy> = [],
  is_by_timetable: Bool = false,
}

fn Question.days(self) -> List<Day> {
  month = invent_month(@month)
  if @remedies.is_empty() { month.days } else { month.run_again(@remedies) }
}

// The figures below count every one of a question's routes, so each has to serve both stops.
pub fn Question.without_routes_that_miss_a_stop(self) -> Question {
  useful = @days()[0].trips.filter(trip => trip.scheduled.has(@from) and trip.scheduled.has(@to))
  Question { ..self, routes: @routes.filter(route => useful.any(trip => trip.route == route)) }
}

// One rider's wait, the gap that they stood in, and their time from stop to stop, in seconds.
pub data Rider { wait: F64, gap: Int, trip: F64 }

// When each bus came to the first stop and to the second, in order.
pub fn Question.buses(self, day: Day) -> List<(Int, Int)> {
  var buses = List<(Int, Int)>()
  for trip in day.trips {
    times = (if @is_by_timetable { some(trip.scheduled) } else { trip.actual }) else continue
    if @routes.has(trip.route) { buses.push((times[@from], times[@to])) }
  }

  buses.sorted()
}

pub fn Question.riders(self) -> List<Rider> {
  var riders = List<Rider>()
  for day in @days() {
    buses = @buses(day)
    var next = 0
    for second in @first_hour * 3600..@end_hour * 3600 {
      came = F64(second) + 0.5
      while F64(buses[next].0) < came { next += 1 }
      (boards, alights) = buses[next]
      gap = boards - buses[next - 1].0
      riders.push(Rider { wait: F64(boards) - came, gap, trip: F64(alights) - came })
    }
  }

  riders
}

// The whole length of each gap that reaches into the hours, on one day.
pub fn Question.gaps_on(self, day: Day) -> List<Int> {
  buses = @buses(day)
  var gaps = List<Int>()
  for i in 1..buses.size {
    (start, end) = (buses[i - 1].0, buses[i].0)
    if max(end, start + 1) > @first_hour * 3600 and start < @end_hour * 3600 {
      gaps.push(end - start)
    }
  }

  gaps
}

pub fn Question.gaps(self) -> List<Int> { @days().flat_map(day => @gaps_on(day)) }

// How long each bus that comes in the hours is behind the one before it, on average.
pub fn Question.average_gap(self) -> F64 {
  var total = 0, count = 0
  for day in @days() {
    times = @buses(day).map(bus => bus.0)
    for i in 1..times.size {
      if times[i] / 3600 < @first_hour or times[i] / 3600 >= @end_hour { continue }
      total += times[i] - times[i - 1]
      count += 1
    }
  }

  F64(total) / F64(count)
}

// The share of the buses that come to the first stop in the hours with another just ahead, as a
// percentage.
pub fn Question.bunched(self) -> Text {
  var came = 0, bunched = 0
  for day in @days() {
    times = @buses(day).map(bus => bus.0)
    for i, at in times {
      if at / 3600 < @first_hour or at / 3600 >= @end_hour { continue }
      came += 1
      if times[..i].any(ahead => at - ahead <= 120) { bunched += 1 }
    }
  }

  as_percent(bunched, came)
}

pub fn Question.average_wait(self) -> F64 {
  riders = @riders()
  riders.sum(rider => rider.wait) / F64(riders.size)
}

pub fn Question.average_trip(self) -> F64 {
  riders = @riders()
  riders.sum(rider => rider.trip) / F64(riders.size)
}

// The trip of the rider who is `percent` of the way from the quickest to the slowest.
pub fn enough_for(question: Question, percent: Int) -> Int {
  trips = question.riders().map(rider => rider.trip.ceil().to_int_clamped()).sorted()
  trips[(trips.size * percent).ceil_div(100) - 1].ceil_div(60)
}

pub fn as_minutes(seconds: F64) -> Text { (seconds / 60.0).to_fixed(1) }

pub fn as_percent(part: Int, whole: Int) -> Text {
  "{(F64(part) / F64(whole) * 100.0).to_fixed(0)}%"
}

// A bunched pair: the stops that end the stretches where it began closing, lost the most and met,
// and whether it stayed together, if it had any stops left. If it didn't, it may have been back
// together later, and even at its last stop.
pub data Bunch {
  began: Stop,
  lost_most: Stop,
  met: Stop,
  stayed: Bool?,
  rejoined: Stop?,
  ends_together: Bool,
}

pub fn Question.bunches(self) -> List<Bunch> {
  var bunches = List<Bunch>()
  for day in @days() {
    runs = day.trips.filter(trip => @routes.has(trip.route)).filter_map(trip => trip.actual)
    for i in 0..runs.size {
      for j in 0..i {
        if @are_seen_together(runs, i, j) { bunches.push(follow(runs[i], runs[j])) }
      }
    }
  }

  bunches
}

fn Question.are_seen_together(self, runs: [Times], i: Int, j: Int) -> Bool {
  runs[i].any((stop, one) => {
    if stop.step < @from.step or stop.step > @to.step { return false }
    (early, late) = (min(one, runs[j][stop]), max(one, runs[j][stop]))
    if late - early > 120 or early >= @end_hour * 3600 { return false }
    if max(late, early + 1) <= @first_hour * 3600 { return false }
    places = [@place(runs, i, stop), @place(runs, j, stop)].sorted()
    for k in 0..runs.size {
      if places[0] < @place(runs, k, stop) < places[1] { return false }
    }

    true
  })
}

// Buses that come in the same second queue with the quickest first, and then as they're listed.
fn Question.place(self, runs: [Times], index: Int, stop: Stop) -> (Int, Int, Int) {
  (runs[index][stop], runs[index][@to], index)
}

// Walks back up the line from where the pair met, remembering the widest that it's been since.
fn follow(one: Times, other: Times) -> Bunch {
  stops = one.keys().filter(stop => other.has(stop))
  apart = stops.map(stop => (one[stop] - other[stop]).abs())
  var met = 0
  while apart[met] > 120 { met += 1 }

  var began = met, widest = apart[met]
  for start in reverse 0..met {
    if apart[start] - widest >= 30 { began = start + 1 }
    widest = max(widest, apart[start])
  }

  // The stretch whose spacing fell the furthest sorts first, and then the earliest.
  var changes = List<(Int, Int)>()
  for end in 1..stops.size {
    if began <= end <= met { changes.push((apart[end] - apart[end - 1], end)) }
  }

  lost_most = if met == 0 { 0 } else { changes.sorted()[0].1 }
  stayed = if met + 1 < stops.size { some(apart[met..].all(it => it <= 120)) } else { none }
  var reunions = List<Stop>()
  for i in met + 1..stops.size {
    if apart[i - 1] > 120 and apart[i] <= 120 { reunions.push(stops[i]) }
  }

  Bunch {
    began: stops[began],
    lost_most: stops[lost_most],
    met: stops[met],
    stayed,
    rejoined: reunions.first(),
    ends_together: apart[stops.size - 1] <= 120,
  }
}
