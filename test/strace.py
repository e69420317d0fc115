"""Lets the scripts fail the built program's syncs, with strace standing in for a full disk."""
import shutil
import subprocess


def can_run():
    return bool(shutil.which("strace")) and subprocess.run(["strace", "-o", "/dev/null", "true"]).returncode == 0


def failing_syncs(when):
    """Returns what to put before a command. `when` is 3 for the third sync, or "3+" for all from then on."""
    return ["strace", "-f", "-o", "/dev/null", "-e", f"inject=fsync:error=ENOSPC:when={when}"]
