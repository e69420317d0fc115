#!/usr/bin/env python3
"""Fails each sync of the built program, $PROGRAM, with strace standing in for a full disk."""
import itertools
import os
import subprocess
import tempfile

import strace

if not strace.can_run():
    with open(os.environ["SKIP_FILE"], "w") as reason:
        reason.write("strace can't run here")
    raise SystemExit

MAIL = ["--no-tls", "--from", "cfm@example.net", "--to", "ops@example.net", "-"]
MARK = ["--mark-sent", "-"]


def run(folder, options, point="a", failing_syncs=None):
    """Runs it on one fault at `point`. The relay is down."""
    under = strace.failing_syncs(failing_syncs) if failing_syncs else []
    return subprocess.run(
        [*under, os.environ["PROGRAM"], "--state", "cfm.state", *options],
        input=f"2020-01-05T08:00:00Z {point} lost-checks raised\n", env={**os.environ, "SMTP": "127.0.0.1:1"},
        cwd=folder, capture_output=True, text=True, timeout=60,
    )


def state(folder):
    status = run(folder, ["--status"])
    return status.returncode, status.stdout, sorted(os.listdir(folder)), os.listdir(f"{folder}/kept")


for exists, is_link, options, sync, keeps_failing in itertools.product(
    [True, False], [False, True], [MARK, MAIL], [3, 2, 1], [False, True]
):
    with tempfile.TemporaryDirectory(dir=".") as folder:
        os.mkdir(f"{folder}/kept")
        if is_link:
            os.symlink("kept/cfm.state", f"{folder}/cfm.state")
        if exists:
            assert run(folder, MAIL).returncode == 3 and state(folder)[1] == "waiting: 1\n"

        before = state(folder)
        result = run(folder, options, "b", f"{sync}+" if keeps_failing else sync)
        print(exists, is_link, options[0], sync, keeps_failing, result.stderr, end="")
        assert result.returncode == 2 and result.stdout == ""
        assert state(folder) == before, state(folder)
        assert result.stderr.startswith("cfm-mailer: ") and result.stderr.count("\n") == 1

        # What was put back is only certain if it could be synced.
        needs_undoing = sync == 3 or (sync == 2 and not exists)
        assert ("the state may have changed" in result.stderr) == (keeps_failing and needs_undoing)
