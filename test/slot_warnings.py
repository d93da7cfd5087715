#!/usr/bin/env python3
# The built program, $PROGRAM, writes even the longest warnings of doubtful slots in full, and before
# it searches. They never change its answer, even if they can't be written.
import select
import subprocess

from command import clock, closed_pipe, plan_command, read_only_file, write_files

# On a tour from 12:00 to 20:00, these are all the slots that are doubtful.
DOUBTFUL = range(1 * 60, 8 * 60)


def warnings(stop_count):
    written, meant = clock(*DOUBTFUL), clock(*range(13 * 60, 20 * 60))
    return "".join(
        f"tourplan: warning: ignoring {written} at P{n}, since times are 24-hour. Did you mean {meant}?\n"
        for n in range(stop_count)
    )


def command_for(stop_count, slots, time_limit):
    """Writes a town whose stops all have these slots, and are each a short walk from the Gate."""
    stops = range(stop_count)
    write_files(
        day="Gate,12:00,Gate,20:00,15,90",
        places=["Gate,yes,,,", *(f"P{n},,{20 + n % 17},{5 + n % 13},{clock(*slots)}" for n in stops)],
        walks=[f"Gate,P{n},{1 + n % 5}" for n in stops],
    )
    return plan_command(time_limit)


def run(command, stderr=subprocess.PIPE):
    result = subprocess.run(command, stdout=subprocess.PIPE, stderr=stderr, text=True, timeout=50)
    return result.returncode, result.stdout, result.stderr


for slot, time_limit, usual_code in [(14 * 60, "30s", 0), (9 * 60, "30s", 1), (14 * 60, "0s", 4)]:
    code, answer, errors = run(command_for(3, [slot], time_limit))
    assert (code, errors) == (usual_code, ""), (code, errors)

    command = command_for(3, [slot, *DOUBTFUL], time_limit)
    assert run(command) == (code, answer, warnings(3))
    for broken_stderr in [closed_pipe(), read_only_file()]:
        assert run(command, broken_stderr) == (code, answer, None)

# Each of 1,000 stops has a slot at every minute.
code, _, errors = run(command_for(1000, range(24 * 60 + 1), "0s"))
assert code == 4 and errors == warnings(1000), (code, errors[-200:])

# This town can't be settled, so a warning that came after the search would come too late.
command = command_for(100, range(0, 20 * 60), "1h")
process = subprocess.Popen(command, stdout=subprocess.PIPE, stderr=subprocess.PIPE, text=True)
try:
    assert select.select([process.stderr], [], [], 30)[0], "no warning came"
    assert process.stderr.read(len(warnings(100))) == warnings(100)
    assert not select.select([process.stdout], [], [], 1)[0], "the search was already over"
finally:
    process.kill()
    process.wait()
