// A stop's slots, as runs of evenly spaced times. The search takes a whole run at once, so a slot
// every minute is little more work than a single one.
import ./tour { Time, minutes_in_day }

pub type Gap = Int where 1 <= it <= minutes_in_day

// The times from `first` to `last`, `gap` apart.
pub data Run { first: Time, last: Time, gap: Gap }

pub spec fn Run.has(self, time: Int) -> Bool {
  @first <= time <= @last and (time - @first) % @gap == 0
}

// Whether the runs are in order, and leave out none of the slots.
pub spec fn hold_all(runs: [Run], slots: [Time]) -> Bool {
  opaque
  every slot in slots {
    any run in runs { run.has(slot) }
  }
    and every j in 0..runs.size {
      every i in 0..j { runs[i].last <= runs[j].first }
    }
}

pub fn runs_in(slots: [Time]) -> List<Run> {
  claim if slots.is_sorted() { hold_all(result, slots) }

  var runs = List<Run>()
  for at, slot in slots {
    invariant every run in runs { run.has(run.last) }

    invariant if slots.is_sorted() {
      every j in 0..runs.size {
        (at == slots.size or runs[j].last <= slots[at])
          and every i in 0..j { runs[i].last <= runs[j].first }
      }
    }

    if edit runs.last() is some(run) and run.first == run.last and run.last < slot {
      (run.last, run.gap) = (slot, slot - run.last)
    } else if edit runs.last() is some(run) and slot == run.last + run.gap {
      run.last = slot
    } else {
      runs.push(Run { first: slot, last: slot, gap: 1 })
    }
  }

  runs
}

// The run's first time that's no sooner than `time`, as if the run had no end.
pub fn Run.first_from(self, time: Time) -> Int {
  claim max(time, @first) <= result < max(time, @first) + @gap and (result - @first) % @gap == 0

  if time <= @first { @first } else { @first + (time - @first).round_up(@gap) }
}

// How long it takes for two kinds of evenly spaced times to fall the same way again.
pub fn common_cycle(a: Gap, b: Gap) -> Int {
  claim result > 0 and result % a == 0 and result % b == 0

  a / a.gcd(b) * b
}

// What's left over from a sum, given what's left over from its parts.
pub proof fn remainders_add_up(a: Int, b: Int, gap: Int, cycle: Int) {
  require a >= 0, b >= 0, gap > 0, cycle > 0

  claim (a + b) % gap <= a % gap + b
  claim if cycle % gap == 0 { (a + b) % gap == (a % gap + b % cycle) % gap }
  claim if cycle % gap == 0 { (a + b) % gap <= a % gap + b % cycle }
  claim if cycle % gap == 0 and b % cycle == 0 { (a + b) % gap == a % gap }
}

test "the runs have every slot, and no other time" (minutes: List<u8>) {
  slots: List<Time> = minutes.map(minute => Time(minute % 16)).sorted()
  var times = List<Time>()
  for run in runs_in(slots) {
    for time in run.first..=run.last by run.gap { times.push(time) }
  }

  expect times == slots
}

expect runs_in([0, 5, 10, 11, 12, 30]) == [
  Run { first: 0, last: 10, gap: 5 },
  Run { first: 11, last: 12, gap: 1 },
  Run { first: 30, last: 30, gap: 1 },
]
