// Sorts gaps by their length, and counts them twice: once for each bus, and once for each rider.
import ./gaps { Gap }
import ./hours { Hours, Second }
import ./ratio { is_quotient, ratio }
import ./waits { all_riders, head_count, riders }

pub const bin_minutes = 2
pub const bin_count = 13

// Whether a gap fits a column's label, from "0 to 2 min" up to "Over 24 min".
spec fn is_in_column(gap: Gap, column: Int) -> Bool {
  length = gap.next.at - gap.missed.at
  (column == 0 or length > column * 120) and (column == 12 or length <= (column + 1) * 120)
}

// The gaps of about one length, and the riders whom they catch.
data Bin { gaps: Int = 0, riders: Int = 0 }

spec fn holds_column(bin: Bin, column: Int, gaps: [Gap], hours: Hours) -> Bool {
  picked = gaps.filter(gap => is_in_column(gap, column))
  bin.gaps == picked.size and bin.riders == head_count(picked, hours)
}

// Each bin is two minutes wide, and holds its upper edge. The last has all that are longer.
fn histogram(gaps: [Gap], hours: Hours) -> List<Bin> {
  claim result.size == bin_count
  claim result.sum(bin => bin.gaps) == gaps.size
  claim result.sum(bin => bin.riders) == all_riders(gaps, hours)
  claim every column, bin in result { holds_column(bin, column, gaps, hours) }

  var bins = List.filled(bin_count, Bin {})
  for at, gap in gaps {
    invariant every column, bin in bins { holds_column(bin, column, gaps[..at], hours) }

    index = min(max(gap.length() - 1, 0) / (bin_minutes * 60), bin_count - 1)

    // A gap fits one column's label, and no other's.
    prove every column in 0..bin_count { is_in_column(gap, column) == (column == index) }
    bins[index] = Bin {
      gaps: bins[index].gaps + 1,
      riders: bins[index].riders + riders(gap, hours),
    }
  }

  bins
}

// What some of the gaps amount to. A share is none if there are no gaps, or no riders, at all.
pub data Shares { of_gaps: F64?, of_riders: F64? }

spec fn are_shares_of(shares: Shares, picked: [Gap], gaps: [Gap], hours: Hours) -> Bool {
  is_quotient(shares.of_gaps, picked.size, gaps.size)
    and is_quotient(shares.of_riders, head_count(picked, hours), head_count(gaps, hours))
}

// The columns of the chart of gaps.
pub fn shares_by_length(gaps: [Gap], hours: Hours) -> List<Shares> {
  claim result.size == 13
  claim every column, shares in result {
    are_shares_of(shares, gaps.filter(gap => is_in_column(gap, column)), gaps, hours)
  }

  everyone = all_riders(gaps, hours)
  histogram(gaps, hours).map(bin => Shares {
    of_gaps: ratio(bin.gaps, gaps.size),
    of_riders: ratio(bin.riders, everyone),
  })
}

// The shares of the gaps that are longer than `limit` seconds.
pub fn shares_over(limit: Second, gaps: [Gap], hours: Hours) -> Shares {
  claim are_shares_of(result, gaps.filter(gap => gap.next.at - gap.missed.at > limit), gaps, hours)

  long = gaps.filter(gap => gap.length() > limit)
  Shares {
    of_gaps: ratio(long.size, gaps.size),
    of_riders: ratio(all_riders(long, hours), all_riders(gaps, hours)),
  }
}
