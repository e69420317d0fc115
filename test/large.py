#!/usr/bin/env python3
"""Runs the built program, $PROGRAM, on a million lines: alone, with copies of them, with a thousand
muted names, and across runs with a state file."""
import os
import subprocess

POINTS, FAULTS = 1000, 500


def time(second):
    return f"2020-01-05T{second // 3600:02}:{second // 60 % 60:02}:{second % 60:02}.000Z"


# A million lines from a thousand points, with each point's lines together, newest first.
with open("large.log", "w") as log:
    for point in range(POINTS):
        for fault in reversed(range(FAULTS)):
            log.write(f"{time(fault * 60 + 20)} mep-{point:04} lost-checks cleared\n")
            log.write(f"{time(fault * 60)} mep-{point:04} lost-checks raised\n")

expected = "".join(
    f"{time(fault * 60 + second)} {kind} mep-{point:04}: {what}\n"
    for fault in range(FAULTS)
    for second, kind, what in [(3, "ALARM", "lost-checks (priority 3)"), (30, "RESET", "all defects clear")]
    for point in range(POINTS)
)
command = [os.environ["PROGRAM"], "--dry-run", "--alarm-time", "3s", "large.log"]
assert subprocess.check_output(command, text=True, timeout=120) == expected

# A copy of the first half, which ends between the lines of one fault, adds nothing.
with open("large.log") as log, open("half.log", "w") as half:
    half.writelines(log.readlines()[:POINTS * FAULTS + 1])
assert subprocess.check_output([*command, "half.log"], text=True, timeout=120) == expected

# Nor do 2,000 earlier copies of a log whose lines all have one time.
blip = [f"{time(0)} mep-0000 lost-checks {action}\n" for action in ["raised", "cleared"]]
names = [f"copy-{number}.log" for number in range(2000)]
for number, name in enumerate(names):
    with open(name, "w") as copy:
        copy.writelines(blip * (number % 100) + blip[:1])
with open("tied.log", "w") as log:
    log.writelines(blip * 250_000)
assert subprocess.check_output([*command[:-1], "tied.log", *names], text=True, timeout=120) == ""

# Every other point is muted, and so are as many names that no point has.
names = [f"mep-{point:04}" for point in range(1, 2 * POINTS, 2)]
muted = subprocess.run(
    [*command, *(f"--mute={name}" for name in names)], capture_output=True, text=True, check=True, timeout=120
)
assert muted.stdout.splitlines() == expected.splitlines()[::2]
assert [line.split()[-1] for line in muted.stderr.splitlines()] == names[POINTS // 2:]

# With a state file, the first half of the day and then all of it give the same lines, each once.
command[1:2] = ["--state", "large.state", "--mark-sent"]
first = subprocess.check_output([*command, "--until", time(FAULTS * 30 + 10)], text=True, timeout=120)
assert first and first + subprocess.check_output(command, text=True, timeout=120) == expected
assert subprocess.check_output(command, text=True, timeout=120) == ""
