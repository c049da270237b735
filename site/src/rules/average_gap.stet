// How often buses come, counted once for each bus. What riders make of that is in waits.stet.
import ./gaps { Gap }
import ./hours { Hours, is_in_hours }
import ./ratio { is_quotient, ratio }

spec fn total_length(gaps: [Gap]) -> Int { gaps.sum(gap => gap.next.at - gap.missed.at) }

// The gaps, each whole, that were ended by the buses that came in the hours. A brush picks those at
// both edges, and since long gaps are likelier to cross one, their average would run high.
pub fn gaps_to_average(gaps: [Gap], hours: Hours) -> List<Gap> {
  claim result == gaps.filter(gap => is_in_hours(gap.next.at, hours))

  gaps.filter(gap => hours.has_second(gap.next.at))
}

// Where one range of hours ends and the next begins, each gap counts toward the average of just
// one. So the average for both together lies between theirs.
pub proof fn averages_agree(gaps: [Gap], early: Hours, late: Hours, both: Hours) {
  require both.from == early.from and early.to == late.from and late.to == both.to

  spec (one, other) = (gaps_to_average(gaps, early), gaps_to_average(gaps, late))
  spec together = gaps_to_average(gaps, both)
  claim every gap: Gap {
    together.count_of(gap) == one.count_of(gap) + other.count_of(gap)
  }

  claim every gap in one { not other.has(gap) }
  claim (averages_at_most(one, together) and averages_at_most(together, other))
    or (averages_at_most(other, together) and averages_at_most(together, one))

  prove together.size == one.size + other.size
  prove total_length(together) == total_length(one) + total_length(other)
}

// Compares two averages as exact fractions.
spec fn averages_at_most(gaps: [Gap], others: [Gap]) -> Bool {
  total_length(gaps) * others.size <= total_length(others) * gaps.size
}

// It's in seconds, and is none if there are no gaps.
pub fn average_gap(gaps: [Gap]) -> F64? {
  claim is_quotient(result, total_length(gaps), gaps.size)

  ratio(gaps.sum(gap => Int(gap.length())), gaps.size)
}
