import ./journey { Journey }
import ./samples { bus, canceled, eight_to_nine, market_to_hospital }

test "an outcome has the wait, the trip, the time to allow and the pairs" {
  // 14 riders in 16 wait 7 minutes and ride for 24. The other two wait 1 and ride for 20.
  day = Day { trips: [bus(0, 0), canceled(4), bus(8, 14, ride: 24), bus(16, 16)] }
  expect outcome([day], market_to_hospital(), eight_to_nine, 90)
    == Outcome { wait: 6.25 * 60.0, trip: 29.75 * 60.0, allow: 37, pairs: 1 }
}

test "there's no outcome without a route" {
  day = Day { trips: [bus(0, 0), bus(8, 8)] }
  expect outcome([day], Service(Journey { from: :market, to: :hospital }, []), eight_to_nine, 90)
    is none
}

fn trials(figures: [Int]) -> List<Trial> {
  List.filled_by(figures.size, i => Trial { remedy: Remedy.all[i], tenths: figures[i] })
}

test "the biggest cut is the lowest figure, and the earlier remedy in a tie" {
  expect biggest_cut(62, trials([58, 55, 59, 59, 62]))?.remedy == :bridge
  expect biggest_cut(67, trials([66, 60, 65, 60, 60]))?.remedy == :bridge
}

test "a figure that stays the same is neither a cut nor a setback" {
  expect biggest_cut(62, trials([62, 63, 62])) is none and biggest_cut(62, []) is none
  expect setbacks(62, trials([62, 63, 61, 70])).map(trial => trial.remedy) == [:bridge, :doors]
}
