#!/usr/bin/env python3
# Bidders hold write leases at the close. This takes over a minute, so the gate leaves it out. Run
# it in an empty folder, with the built program's path in PROGRAM.
import fcntl, os, signal, subprocess, sys, time

sys.path.insert(0, os.path.join(os.path.dirname(os.path.abspath(__file__)), "../test"))
from tenders import freeze, outcome, write


def lease(path):
    write(path, b"100")
    file = open(path, "r+b")
    fcntl.fcntl(file, fcntl.F_SETLEASE, fcntl.F_WRLCK)
    return file


def renew(file):
    """The kernel breaks a lease 45 s after somebody asks, but this starts that count again."""
    for kind in [fcntl.F_UNLCK, fcntl.F_WRLCK]:
        try:
            fcntl.fcntl(file, fcntl.F_SETLEASE, kind)
        except BlockingIOError:
            pass


try:
    signal.signal(signal.SIGIO, signal.SIG_IGN)
    renewed = [lease(f"inbox/acme/{number}") for number in range(3)]
    time.sleep(0.2)
    deadline = time.time()
    process = freeze("inbox", "vault", deadline)
    while process.poll() is None and time.time() < deadline + 80:
        time.sleep(2)
        for file in renewed:
            renew(file)
    process.kill()
    assert process.wait() >= 0, "it was still waiting"
finally:
    subprocess.run(["chmod", "-R", "u+rwx", "."], check=True)
