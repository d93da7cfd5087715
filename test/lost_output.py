#!/usr/bin/env python3
# If the built program, $PROGRAM, can't write its answer, it says so and exits with 3, whatever the
# answer was. So it does for its help.
import os
import subprocess

from command import closed_pipe, full_disk, plan_command, read_only_file, write_files


def run(command, stdout=subprocess.PIPE):
    return subprocess.run(command, stdout=stdout, stderr=subprocess.PIPE, text=True, timeout=30)


def expect_lost_output(command):
    for broken_output in [full_disk, read_only_file, closed_pipe]:
        result = run(command, broken_output())
        assert result.returncode == 3, (broken_output.__name__, result)
        assert result.stderr.startswith("tourplan: the output is incomplete: "), result


for finish_by, time_limit, usual_code in [("11:00", "10s", 0), ("9:10", "10s", 1), ("11:00", "0s", 4)]:
    write_files(day=f"Gate,9:00,Gate,{finish_by},10,40", places=["Gate,,7,20,"], walks=[])
    command = plan_command(time_limit)
    result = run(command)
    assert result.returncode == usual_code, result
    expect_lost_output(command)

for option in ["--help", "-h"]:
    command = [os.environ["PROGRAM"], option]
    result = run(command)
    assert result.returncode == 0 and result.stdout.startswith("usage: tourplan "), result
    expect_lost_output(command)
