// Tallies the bunched pairs by stretch: where they began closing up, lost the most and met, and
// what became of them.
import ./pairs { Pair }
import ./ratio { is_quotient, ratio }
import ./tracing { Stretch }

// How many pairs stayed together to their last shared stop, and how many came apart again. Of
// both kinds, `together_at_last` were bunched at that stop.
pub data Fates { stayed: Int, parted: Int, together_at_last: Int }

pub fn fates(pairs: [Pair]) -> Fates {
  claim result.stayed == pairs.count(pair => pair.trace.has_stayed())
  claim result.parted == pairs.count(pair => pair.trace.has_parted())
  claim result.together_at_last == pairs.count(pair => pair.trace.ends_together())
  claim result.stayed <= result.together_at_last <= result.stayed + result.parted

  Fates {
    stayed: pairs.count(pair => pair.trace.fate() == :stayed),
    parted: pairs.count(pair => pair.trace.fate() == :parted),
    together_at_last: pairs.count(pair => pair.trace.ends_together()),
  }
}

pub fn Fates.share_stayed(self) -> F64? {
  claim is_quotient(result, @stayed, @stayed + @parted)

  ratio(@stayed, @stayed + @parted)
}

pub fn Fates.share_together_at_last(self) -> F64? {
  claim is_quotient(result, @together_at_last, @stayed + @parted)

  ratio(@together_at_last, @stayed + @parted)
}

// The share together at the last stop is never below the share that stayed.
pub proof fn no_fewer_end_together(pairs: [Pair]) {
  claim if fates(pairs).share_stayed() is some(stayed) {
    fates(pairs).share_together_at_last() is some(at_last) and stayed <= at_last
  }
}

// How many pairs began closing up on a stretch, how many lost the most on it, how many met on it,
// and what became of those that met.
pub data Origin { stretch: Stretch, began: Int, lost_most: Int, met: Int, fates: Fates }

spec fn has_begun_on(pair: Pair, stretch: Stretch) -> Bool {
  stretch.leads_to(pair.trace.spacings, pair.trace.began)
}

spec fn has_lost_most_on(pair: Pair, stretch: Stretch) -> Bool {
  stretch.leads_to(pair.trace.spacings, pair.trace.lost_most())
}

spec fn has_met_on(pair: Pair, stretch: Stretch) -> Bool {
  stretch.leads_to(pair.trace.spacings, pair.trace.met)
}

// Whether the row's counts are those of the pairs that began, lost the most and met on its stretch.
spec fn Origin.is_true_of(self, pairs: [Pair]) -> Bool {
  met = pairs.filter(pair => has_met_on(pair, @stretch))
  @began == pairs.count(pair => has_begun_on(pair, @stretch))
    and @lost_most == pairs.count(pair => has_lost_most_on(pair, @stretch))
    and @met == met.size
    and @fates.stayed == met.count(pair => pair.trace.has_stayed())
    and @fates.parted == met.count(pair => pair.trace.has_parted())
}

// Every stretch on which a pair began closing up, lost the most or met, in order down the line.
pub fn origins(pairs: [Pair]) -> List<Origin> {
  claim result.all_distinct(row => row.stretch)
  claim every row in result {
    row.is_true_of(pairs) and row.began + row.lost_most + row.met > 0
  }

  // No pair is lost or counted twice, in any column.
  claim result.sum(row => row.began) == pairs.size
  claim result.sum(row => row.lost_most) == pairs.size
  claim result.sum(row => row.met) == pairs.size

  rows = stretches_of(pairs).map(stretch => origin(pairs, stretch))
  proof each_is_counted_once(pairs, rows, pair => pair.trace.began_on(), row => row.began)
  proof each_is_counted_once(pairs, rows, pair => pair.trace.lost_most_on(), row => row.lost_most)
  proof each_is_counted_once(pairs, rows, pair => pair.trace.met_on(), row => row.met)
  rows
}

proof fn each_is_counted_once(
  pairs: [Pair],
  rows: [Origin],
  place: fn(Pair) -> Stretch,
  column: fn(Origin) -> Int,
) {
  require rows.all_distinct(row => row.stretch)
  require every pair in pairs {
    any row in rows { row.stretch == place(pair) }
  }

  require every row in rows {
    column(row) == pairs.count(pair => place(pair) == row.stretch)
  }

  claim rows.sum(column) == pairs.size

  sum_by_rows_or_columns(
    rows,
    pairs,
    (row, pair) => Int(place(pair) == row.stretch),
    column,
    pair => 1,
  )
}

fn stretches_of(pairs: [Pair]) -> List<Stretch> {
  claim result.all_distinct(stretch => stretch)
  claim every pair in pairs {
    result.has(pair.trace.began_on())
      and result.has(pair.trace.lost_most_on())
      and result.has(pair.trace.met_on())
  }

  claim every stretch in result {
    any pair in pairs {
      has_begun_on(pair, stretch) or has_lost_most_on(pair, stretch) or has_met_on(pair, stretch)
    }
  }

  var stretches = List<Stretch>()
  for pair in pairs {
    stretches.push_unique(pair.trace.began_on())
    stretches.push_unique(pair.trace.lost_most_on())
    stretches.push_unique(pair.trace.met_on())
  }

  stretches.sort_by(stretch => (Int(stretch.to), stretch.from.map(stop => Int(stop)) else -1))
  stretches
}

fn origin(pairs: [Pair], stretch: Stretch) -> Origin {
  claim result.stretch == stretch and result.is_true_of(pairs)

  met = pairs.filter(pair => pair.trace.met_on() == stretch)
  began = pairs.count(pair => pair.trace.began_on() == stretch)
  lost_most = pairs.count(pair => pair.trace.lost_most_on() == stretch)
  Origin { stretch, began, lost_most, met: met.size, fates: fates(met) }
}

// The two columns in which the page names a stretch as the worst.
pub type Blame = began | lost_most

pub fn Origin.count_under(self, blame: Blame) -> Int {
  match blame {
    :began => @began
    :lost_most => @lost_most
  }
}

// The row with the most pairs in that column. Of those that tie, it's the first.
pub fn worst_under(blame: Blame, rows: [Origin]) -> Origin? {
  claim (result is none) == rows.is_empty()
  claim if result is some(worst) {
    rows.has(worst) and every row in rows {
      if blame == :began { row.began <= worst.began } else { row.lost_most <= worst.lost_most }
    }
  }

  rows.max_by(row => row.count_under(blame))
}

// The pairs that a reader steps through, which are the ones that the stretch's row counts.
pub fn pairs_begun_on(stretch: Stretch, pairs: [Pair]) -> List<Pair> {
  claim identical(result, pairs.filter(pair => has_begun_on(pair, stretch)))

  pairs.filter(pair => pair.trace.began_on() == stretch)
}
