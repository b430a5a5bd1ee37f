#!/usr/bin/env python3
# Runs the example in README.md, which has to print what's shown there, apart from the times.
import os, re, signal, subprocess
from tenders import cleanup, read


def without_times(text):
    return re.sub(r"\d{4}-\d\d-\d\dT[\d:.]+Z", "TIME", text)


readme = read(os.path.join(os.path.dirname(os.path.abspath(__file__)), "../README.md")).decode()
[example] = re.findall(r"^    \$ .*\n(?:    .*\n)*", readme, re.M)
lines = [line[4:] for line in example.splitlines(keepends=True)]
commands = "".join(line[2:] for line in lines if line.startswith("$ "))
shown = "".join(line for line in lines if not line.startswith("$ "))

with cleanup(), open("printed", "wb") as printed:
    os.symlink(os.environ["PROGRAM"], "main")
    shell = subprocess.Popen(
        ["sh", "-ec", commands], stdout=printed, stderr=printed, start_new_session=True
    )

    # Bolt's upload outlives the shell, which isn't reaped until its group has been ended.
    os.waitid(os.P_PID, shell.pid, os.WEXITED | os.WNOWAIT)
    os.killpg(shell.pid, signal.SIGKILL)
    output = read("printed").decode()
    assert shell.wait() == 0 and without_times(output) == without_times(shown), output
