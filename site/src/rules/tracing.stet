// Follows one pair of buses down the line, to find where they came together.
import ./hours { Second }
import ./town { Stop, is_listed }
import ./trips { Trip }

// Two buses are bunched when they reach a stop within this many seconds of each other.
pub const bunched_within = 120

// A pair that loses less than this on a stretch is only drifting, and isn't closing up.
pub const least_closing = 30

// How far apart two buses reached a stop, whichever was in front.
pub data Spacing { stop: Stop, apart: Second }

// The seconds between two buses at a stop, by the record of what they did.
pub spec fn seconds_apart(one: Trip, other: Trip, stop: Stop) -> Int? {
  (first, second) = (try one.actual?.get(stop), try other.actual?.get(stop))
  max(first, second) - min(first, second)
}

// Whether there's a true spacing for every stop that both buses reached, once each and in order.
pub spec fn are_spacings_of(spacings: [Spacing], one: Trip, other: Trip) -> Bool {
  (every spacing in spacings {
    seconds_apart(one, other, spacing.stop) == Int(spacing.apart)
  })
    and (every stop: Stop {
      seconds_apart(one, other, stop) is none or any spacing in spacings { spacing.stop == stop }
    })
    and (every later in 0..spacings.size {
      every earlier in 0..later { Int(spacings[earlier].stop) < Int(spacings[later].stop) }
    })
}

// The pair's spacing at each stop that both reached, in order down the line.
pub fn spacings(one: Trip, other: Trip) -> List<Spacing> {
  claim are_spacings_of(result, one, other)

  Stop.all.filter_map(stop => {
    difference: Int = (try one.time_at(stop, :street)) - (try other.time_at(stop, :street))
    Spacing { stop, apart: difference.abs() }
  })
}

// A pair that first meets at the last stop that both serve has no chance to stay or to part.
pub type Fate = stayed | parted | unknown

// `met` is the first of the spacings at which the pair was bunched. `began` is the one at the end
// of the stretch where it began closing up. Both are 0 if it was bunched from the outset.
pub type Trace {
  pub readonly spacings: List<Spacing>,
  pub readonly began: Int,
  pub readonly met: Int,
}
  claim 0 <= @began <= @met < @spacings.size and (@began == 0) == (@met == 0)
  claim @spacings[@met].apart <= 120
  claim every i in 0..@met { @spacings[i].apart > 120 }
  // The pair lost half a minute for good where it began, unless that's where it met,
  claim @began == @met or lost_for_good(@spacings, @began, @met)
  // and it did so on no earlier stretch.
  claim every end in 1..@began { not lost_for_good(@spacings, end, @met) }

// Whether the pair was at least 30 seconds closer than at the start of the stretch that ends at
// `end`, both there and at every later stop up to and including `met`.
spec fn lost_for_good(spacings: [Spacing], end: Int, met: Int) -> Bool {
  every later in end..=met { spacings[later].apart <= spacings[end - 1].apart - 30 }
}

// No stretch takes the blame for closing that was done before it. From any earlier stop to the
// start of the blamed stretch, the pair only drifted, by less than half a minute a stretch.
pub proof fn only_drifted_before(trace: Trace, earlier: Int) {
  require 0 <= earlier < trace.began - 1
  decreases trace.began - earlier

  spec start = trace.began - 1
  claim trace.spacings[earlier].apart - trace.spacings[start].apart < 30 * (start - earlier)

  prove every later in earlier + 1..start {
    trace.spacings[later].apart - trace.spacings[start].apart < 30 * (start - later)
  } by {
    only_drifted_before(trace, later)
  }
}

// No stretch takes the blame if the pair got no closer on it.
pub proof fn got_closer_where_it_began(trace: Trace) {
  require trace.began > 0
  claim trace.spacings[trace.began].apart < trace.spacings[trace.began - 1].apart
}

pub fn trace_back(take spacings: List<Spacing>) -> Trace? {
  claim (result is none) == (every spacing in old spacings { spacing.apart > 120 })
  claim if result is some(found) { found.spacings == old spacings }

  met = try spacings.find_where(spacing => spacing.apart <= bunched_within)
  for began in 1..met {
    closer = spacings[began - 1].apart - least_closing
    if spacings[began..=met].all(spacing => spacing.apart <= closer) {
      return Trace { spacings, began, met }
    }
  }

  Trace { spacings, began: met, met }
}

// The seconds by which the pair got closer on the stretch that ends at `end`.
spec fn Trace.closed_by(self, end: Int) -> Int {
  if 0 < end < @spacings.size { @spacings[end - 1].apart - @spacings[end].apart } else { 0 }
}

// The spacing at the end of the stretch where the pair lost the most. Like `began` and `met`, it's
// 0 if the pair was bunched from the outset.
pub fn Trace.lost_most(self) -> Int {
  claim @began <= result <= @met

  // No stretch in that span took more from the pair, and none before this one took as much.
  claim every end in @began..=@met { @closed_by(end) <= @closed_by(result) }
  claim every end in @began..result { @closed_by(end) < @closed_by(result) }

  var most = @began
  for end in @began + 1..=@met {
    if @loss_ending_at(end) > @loss_ending_at(most) { most = end }
  }

  most
}

// The seconds that the pair lost there, or none if it was bunched from the outset.
pub fn Trace.largest_loss(self) -> Int? {
  claim (result is none) == (@spacings[0].apart <= 120)
  claim if result is some(loss) { loss == @closed_by(@lost_most()) }

  // No stretch takes the blame if the pair got no closer on it.
  claim if result is some(loss) { loss > 0 }

  if @met == 0 { none } else { @loss_ending_at(@lost_most()) }
}

fn Trace.loss_ending_at(self, index: Int) -> Int {
  @spacings[index - 1].apart - @spacings[index].apart
}

pub spec fn Trace.has_parted(self) -> Bool {
  any i in @met + 1..@spacings.size { @spacings[i].apart > 120 }
}

pub spec fn Trace.has_stayed(self) -> Bool { @met < @spacings.size - 1 and not @has_parted() }

pub fn Trace.fate(self) -> Fate {
  claim (result == :parted) == @has_parted()
  claim (result == :stayed) == @has_stayed()
  claim (result == :unknown) == (@met == @spacings.size - 1)

  if @met == @spacings.size - 1 { return :unknown }
  if @parted_at() is none { :stayed } else { :parted }
}

// Whether the pair met with stops still to go, and was bunched at the last, whatever it did
// between.
pub fn Trace.ends_together(self) -> Bool {
  spec last = @spacings.size - 1
  claim result == ((@has_stayed() or @has_parted()) and @spacings[last].apart <= 120)

  @fate() != :unknown and @spacings[@spacings.size - 1].apart <= bunched_within
}

// The first stop after the pair met at which it was no longer bunched.
pub fn Trace.parted_at(self) -> Stop? {
  claim (result is none) == (every i in @met..@spacings.size { @spacings[i].apart <= 120 })
  claim if result is some(stop) {
    any at in @met..@spacings.size {
      @spacings[at].stop == stop
        and @spacings[at].apart > 120
        and every i in @met..at { @spacings[i].apart <= 120 }
    }
  }

  @spacings[try @parting()].stop
}

// Whether the pair was bunched at this spacing, having come apart since it met.
spec fn Trace.is_back_together(self, at: Int) -> Bool {
  0 <= at < @spacings.size
    and @spacings[at].apart <= 120
    and any i in @met..at { @spacings[i].apart > 120 }
}

// The first stop after the pair parted at which it was bunched again.
pub fn Trace.rejoined_at(self) -> Stop? {
  claim (result is none) == (every at in 0..@spacings.size { not @is_back_together(at) })
  claim if result is some(stop) {
    any at in 0..@spacings.size {
      @spacings[at].stop == stop
        and @is_back_together(at)
        and every i in 0..at { not @is_back_together(i) }
    }
  }

  // Coming together again never counts as having stayed.
  claim result is none or @fate() == :parted

  parted = try @parting()
  @spacings[parted..].first_where(spacing => spacing.apart <= bunched_within)?.stop
}

fn Trace.parting(self) -> Int? {
  @met + (try @spacings[@met..].find_where(spacing => spacing.apart > bunched_within))
}

// The road between two stops. With no `from`, it's whatever came before two buses' first shared
// stop: they left a terminal together, or came in together from two branches.
pub data Stretch { from: Stop?, to: Stop }

// Whether the stretch runs to the stop of this spacing, from that of the one before.
pub spec fn Stretch.leads_to(self, spacings: [Spacing], end: Int) -> Bool {
  0 <= end < spacings.size
    and @to == spacings[end].stop
    and if end == 0 { @from is none } else { @from == spacings[end - 1].stop }
}

pub fn Trace.began_on(self) -> Stretch {
  claim result.leads_to(@spacings, @began)

  @stretch_ending_at(@began)
}

pub fn Trace.lost_most_on(self) -> Stretch {
  claim result.leads_to(@spacings, @lost_most())

  @stretch_ending_at(@lost_most())
}

pub fn Trace.met_on(self) -> Stretch {
  claim result.leads_to(@spacings, @met)

  @stretch_ending_at(@met)
}

// No pair is blamed on a stretch that isn't a road. If both buses called at just their routes'
// stops, each spacing is one stop further down the line than the last, on both of the routes.
pub proof fn stretches_are_roads(spacings: [Spacing], one: Trip, other: Trip, end: Int) {
  require are_spacings_of(spacings, one, other), 0 < end < spacings.size
  require keeps_to_route(one), keeps_to_route(other)

  spec (from, to) = (spacings[end - 1].stop, spacings[end].stop)
  claim to.step == from.step + 1
  claim every route in [one.route, other.route] { is_listed(route, from) and is_listed(route, to) }
}

spec fn keeps_to_route(trip: Trip) -> Bool {
  every stop: Stop {
    (trip.actual?.get(stop) is not none) == is_listed(trip.route, stop)
  }
}

fn Trace.stretch_ending_at(self, index: Int) -> Stretch {
  Stretch { from: @spacings.get(index - 1)?.stop, to: @spacings[index].stop }
}
