// What a month comes to for one trip, and which remedies change that the most.
import ./allowance { Percent, minutes_to_allow }
import ./gaps { all_gaps, brushed }
import ./hours { Hours }
import ./journey { Service }
import ./pairs { bunched_pairs }
import ./remedies { Remedy }
import ./trips { Day }
import ./waits { average_trip, average_wait }

// The averages are in seconds, and the time to allow is in whole minutes.
pub data Outcome { wait: F64, trip: F64, allow: Int, pairs: Int }

// None if there are no riders, as when no route makes the journey.
pub fn outcome(days: [Day], service: Service, hours: Hours, percent: Percent) -> Outcome? {
  gaps = brushed(all_gaps(days, service, service.journey.from, :street), hours)
  Outcome {
    wait: try average_wait(gaps, hours),
    trip: try average_trip(gaps, hours),
    allow: try minutes_to_allow(gaps, hours, percent),
    pairs: bunched_pairs(days, service, hours).size,
  }
}

// A figure with one remedy alone, in tenths of a minute, as it's printed.
pub data Trial { remedy: Remedy, tenths: Int }

// The trial that cuts a figure the most from `as_ran`. Of those that tie, it's the first.
pub fn biggest_cut(as_ran: Int, trials: [Trial]) -> Trial? {
  claim (result is none) == every trial in trials { trial.tenths >= as_ran }
  claim if result is some(best) {
    any at in 0..trials.size {
      trials[at] == best
        and (every trial in trials { best.tenths <= trial.tenths })
        and every i in 0..at { best.tenths < trials[i].tenths }
    }
  }

  // Nobody is told to demand a remedy that saves nothing, or that makes things worse.
  claim if result is some(best) { best.tenths < as_ran }

  best = try trials.min_by(trial => trial.tenths)
  if best.tenths < as_ran { best } else { none }
}

// The trials that make a figure worse than `as_ran`.
pub fn setbacks(as_ran: Int, trials: [Trial]) -> List<Trial> {
  claim every trial: Trial {
    result.has(trial) == (trials.has(trial) and trial.tenths > as_ran)
  }

  trials.filter(trial => trial.tenths > as_ran)
}
