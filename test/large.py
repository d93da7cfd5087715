#!/usr/bin/env python3
# Runs the built program, $PROGRAM, on towns of a real size and a real clock. Each printed timetable
# is checked against the files that it came from.
import math
import random
import re
import signal
import subprocess
import time

from command import clock, plan_command, write_files

START, FINISH_BY, REST, LIMIT = 9 * 60, 17 * 60, 15, 90


class Town:
    """Random places with a walk between every two. P0 is the start and the finish."""

    def __init__(self, stop_count, bench_count):
        rng = random.Random(stop_count)
        names = [f"P{n}" for n in range(1 + stop_count + bench_count)]
        self.spots = {name: (rng.uniform(0, 30), rng.uniform(0, 30)) for name in names}
        self.seats = set(names[1 + stop_count:]) | {name for name in names if rng.random() < 0.2}
        self.stops = {}
        for name in names[1:1 + stop_count]:
            slots = range(START, FINISH_BY, rng.choice([30, 60, 120])) if rng.random() < 0.3 else []
            self.stops[name] = (rng.randint(1, 10), rng.choice([10, 20, 30, 60]), slots)

        write_files(
            day=f"P0,{clock(START)},P0,{clock(FINISH_BY)},{REST},{LIMIT}",
            places=[self.row_for(name) for name in names],
            walks=[f"{a},{b},{self.walk(a, b)}" for at, a in enumerate(names) for b in names[:at]],
        )

    def row_for(self, name):
        interest, visit, slots = self.stops.get(name, ("", "", []))
        seating = "yes" if name in self.seats else "no"
        return f"{name},{seating},{interest},{visit},{clock(*slots)}"

    def walk(self, a, b):
        return math.ceil(math.dist(self.spots[a], self.spots[b]))

    def check(self, output):
        here, now, on_feet, toured = "P0", START, 0, []
        rows = re.findall(r"^(\d\d:\d\d) +(\d+) min  (\w+) \D*P(\d+)", output, re.M)
        for begins, minutes, verb, number in rows:
            place, minutes = f"P{number}", int(minutes)
            assert begins == clock(now), output
            if verb == "Walk":
                assert minutes == self.walk(here, place), output
                here = place
            if verb == "Tour":
                _, visit, slots = self.stops[place]
                assert minutes == visit and (not slots or now in slots), output
                toured.append(place)
            is_rest = verb in ("Rest", "Wait") and place in self.seats and minutes >= REST
            now, on_feet = now + minutes, 0 if is_rest else on_feet + minutes
            assert place == here and is_rest == (verb == "Rest") and on_feet <= LIMIT, output

        assert here == "P0" and now <= FINISH_BY and len(set(toured)) == len(toured) > 0, output
        total = sum(self.stops[place][0] for place in toured)
        assert output.startswith(f"Total interest: {total}\n"), output


def start(time_limit):
    return subprocess.Popen(plan_command(time_limit), stdout=subprocess.PIPE, text=True)


def expect_plan(process, town, verdict):
    try:
        output, _ = process.communicate(timeout=50)
    finally:
        process.kill()
    assert process.returncode == 0 and verdict in output, (process.returncode, output)
    town.check(output)


# 73 is what exhaustive.stet finds for this town's files.
town = Town(18, 4)
expect_plan(start("45s"), town, "Total interest: 73\nNo plan has more.")

# This town can't be settled, so the search takes all the time that it's given, and no more.
town = Town(300, 50)
for time_limit, seconds in [("5s", 5), (None, 10)]:
    began = time.monotonic()
    expect_plan(start(time_limit), town, "a better plan may exist")
    took = time.monotonic() - began
    assert seconds <= took < seconds + 4, (time_limit, took)

town = Town(60, 10)
process = start("1h")
time.sleep(3)
process.send_signal(signal.SIGINT)
expect_plan(process, town, "a better plan may exist")
