#!/usr/bin/env python3
# If the built program, $PROGRAM, can't write its answer, it says so and exits with 3, whatever the
# answer was. So it does for its help.
import os
import subprocess

FILES = {
    "places.csv": "name,seating,interest,visit_minutes,slots\nGate,,7,20,\n",
    "walks.csv": "from,to,minutes\n",
}


def closed_pipe():
    reader, writer = os.pipe()
    os.close(reader)
    return writer


def read_only_file():
    return os.open("walks.csv", os.O_RDONLY)


def full_disk():
    return os.open("/dev/full", os.O_WRONLY)


def run_with(arguments, stdout):
    command = [os.environ["PROGRAM"], *arguments]
    return subprocess.run(command, stdout=stdout, stderr=subprocess.PIPE, text=True, timeout=30)


def run(finish_by, time_limit, stdout):
    day = "start,start_time,finish,finish_by,rest_minutes,max_minutes_between_rests\n"
    files = {"day.csv": f"{day}Gate,9:00,Gate,{finish_by},10,40\n", **FILES}
    for name, text in files.items():
        with open(name, "w") as file:
            file.write(text)

    return run_with([*files, "--time-limit", time_limit], stdout)


def expect_lost_output(run_into):
    for broken_output in [full_disk, read_only_file, closed_pipe]:
        result = run_into(broken_output())
        assert result.returncode == 3, (broken_output.__name__, result)
        assert result.stderr.startswith("tourplan: the output is incomplete: "), result


for finish_by, time_limit, usual_code in [("11:00", "10s", 0), ("9:10", "10s", 1), ("11:00", "0s", 4)]:
    result = run(finish_by, time_limit, subprocess.PIPE)
    assert result.returncode == usual_code, result
    expect_lost_output(lambda stdout: run(finish_by, time_limit, stdout))

for option in ["--help", "-h"]:
    result = run_with([option], subprocess.PIPE)
    assert result.returncode == 0 and result.stdout.startswith("usage: tourplan "), result
    expect_lost_output(lambda stdout: run_with([option], stdout))
