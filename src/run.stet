// A stop's slots, as runs of evenly spaced times. The search takes a whole run at once, so a slot
// every minute is little more work than a single one.
import ./tour { Time, minutes_in_day }

pub type Gap = Int where 1 <= it <= minutes_in_day

// The times from `first` to `last`, `gap` apart.
pub data Run { first: Time, last: Time, gap: Gap }

pub fn runs_in(slots: [Time]) -> List<Run> {
  var runs = List<Run>()
  for slot in slots {
    if edit runs.last() is some(run) and run.first == run.last and run.last < slot {
      (run.last, run.gap) = (slot, slot - run.last)
    } else if edit runs.last() is some(run) and slot == run.last + run.gap {
      run.last = slot
    } else {
      runs.push(Run { first: slot, last: slot, gap: 1 })
    }
  }

  runs
}

// The run's first time that's no sooner than `time`, as if the run had no end.
pub fn Run.first_from(self, time: Time) -> Int {
  if time <= @first { @first } else { @first + (time - @first).round_up(@gap) }
}

test "the runs have every slot, and no other time" (minutes: List<u8>) {
  slots: List<Time> = minutes.map(minute => Time(minute % 16)).sorted()
  var times = List<Time>()
  for run in runs_in(slots) {
    for time in run.first..=run.last by run.gap { times.push(time) }
  }

  expect times == slots
}

expect runs_in([0, 5, 10, 11, 12, 30]) == [
  Run { first: 0, last: 10, gap: 5 },
  Run { first: 11, last: 12, gap: 1 },
  Run { first: 30, last: 30, gap: 1 },
]
