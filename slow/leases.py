#!/usr/bin/env python3
# Bidders hold write leases at the close. This takes over a minute, so the gate leaves it out. Run
# it in an empty folder, with the built program's path in PROGRAM.
import concurrent.futures, contextlib, fcntl, os, signal, sys, time

sys.path.insert(0, os.path.join(os.path.dirname(os.path.abspath(__file__)), "../test"))
from tenders import cleanup, freeze, outcome, read, wait_until, write


def lease(path):
    write(path, b"100")
    file = open(path, "r+b")
    while True:
        # It's refused while a pass has the file open.
        with contextlib.suppress(BlockingIOError):
            fcntl.fcntl(file, fcntl.F_SETLEASE, fcntl.F_WRLCK)
            return file


def renew(file):
    """The kernel breaks a lease 45 s after somebody asks, but this starts that count again."""
    for kind in [fcntl.F_UNLCK, fcntl.F_WRLCK]:
        try:
            fcntl.fcntl(file, fcntl.F_SETLEASE, kind)
        except BlockingIOError:
            pass


def tender(home, renewed_count, hung_count):
    """Acme keeps renewing its leases. Bolt's holder has hung, and its files are behind Acme's."""
    inbox, vault = f"{home}/inbox", f"{home}/vault"
    for number in range(renewed_count):
        write(f"{inbox}/acme/{number}", b"99")
    write(f"{inbox}/cork/price", b"3000")
    time.sleep(0.2)
    deadline = time.time() + 4
    process = freeze(inbox, vault, deadline)
    wait_until(deadline - 2)
    renewed = [lease(f"{inbox}/acme/{number}") for number in range(renewed_count)]
    hung = [lease(f"{inbox}/bolt/{number}") for number in range(hung_count)]
    while process.poll() is None and time.time() < deadline + 80:
        time.sleep(2)
        for file in renewed:
            renew(file)
    process.kill()
    assert process.wait() == 0, home

    assert outcome(vault, "cork", "price") == ("timely", b"3000")
    for number in range(len(renewed)):
        assert outcome(vault, "acme", f"{number}") == ("unproven", b"99")
    for number in range(len(hung)):
        assert read(f"{vault}/sealed/bolt/set-aside/{number}") == b"100"


with cleanup():
    signal.signal(signal.SIGIO, signal.SIG_IGN)
    counts = [(renewed, hung) for renewed in [0, 1, 3, 50] for hung in [0, 1, 50]]
    with concurrent.futures.ThreadPoolExecutor(len(counts)) as pool:
        list(pool.map(lambda pair: tender("renewed{}-hung{}".format(*pair), *pair), counts))
