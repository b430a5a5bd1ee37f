#!/usr/bin/env python3
# A rival keeps changing its files for minutes. This needs 10 GB of free disk, and the gate leaves it
# out. Run it in an empty folder, with the built program's path in PROGRAM.
import os, subprocess, sys, time

sys.path.insert(0, os.path.join(os.path.dirname(os.path.abspath(__file__)), "../test"))
from tenders import freeze, outcome, wait_until, write


def a_rival_keeps_touching_its_files():
    for number in range(5000):
        write(f"touched/acme/{number}", b"")
        os.truncate(f"touched/acme/{number}", 1_000_000)
    price, started = os.urandom(2_000_000), time.time()
    deadline = started + 120
    process = freeze("touched", "vault1", deadline)
    for turn in range(120_000):
        wait_until(started + turn / 1000)
        os.utime(f"touched/acme/{turn % 5000}")
        if turn == 5000:
            write("touched/bolt/price.pdf", price)
    wait_until(deadline + 2)
    os.remove("touched/bolt/price.pdf")
    assert process.wait() == 0
    assert outcome("vault1", "bolt", "price.pdf")[1] == price


try:
    a_rival_keeps_touching_its_files()
finally:
    subprocess.run(["chmod", "-R", "u+rwx", "."], check=True)
