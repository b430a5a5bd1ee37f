#!/usr/bin/env python3
# A rival keeps changing its files for minutes. This needs 10 GB of free disk, and the gate leaves it
# out. Run it in an empty folder, with the built program's path in PROGRAM.
import os, sys, time

sys.path.insert(0, os.path.join(os.path.dirname(os.path.abspath(__file__)), "../test"))
from tenders import cleanup, fill_chain, freeze, outcome, read, run, tree, wait_until, write


def a_rival_keeps_touching_its_files():
    for number in range(5000):
        write(f"touched/acme/{number}", b"")
        os.truncate(f"touched/acme/{number}", 1_000_000)
    price, started = os.urandom(2_000_000), time.time()
    deadline = started + 120
    process = freeze("touched", "vault1", deadline)
    for turn in range(120_000):
        wait_until(started + turn / 1000)
        os.utime(f"touched/acme/{turn % 5000}")
        if turn == 5000:
            write("touched/bolt/price.pdf", price)
    wait_until(deadline + 2)
    os.remove("touched/bolt/price.pdf")
    assert process.wait() == 0
    assert outcome("vault1", "bolt", "price.pdf")[1] == price


def a_rival_keeps_renaming_a_folder():
    fill_chain("renamed/acme/0", ["n" * 250] * 15, 980)
    started = time.time()
    deadline = started + 302
    process = freeze("renamed", "vault2", deadline)
    for number in range(300):
        wait_until(started + number + 1)
        os.rename(f"renamed/acme/{number}", f"renamed/acme/{number + 1}")
    wait_until(deadline - 1)
    write("renamed/bolt/final", b"90")
    wait_until(deadline + 3)
    os.remove("renamed/bolt/final")
    _, status, usage = os.wait4(process.pid, 0)
    took, megabytes = time.time() - deadline, usage.ru_maxrss >> 10
    print(f"It had ended {took:.1f} s after the deadline, and took {megabytes} MB.")

    assert status == 0 and took < 10 and megabytes < 1000
    assert outcome("vault2", "bolt", "final") == ("timely", b"90")
    receipt = read("vault2/sealed/acme/receipt.txt")
    assert b"\nFiles: 980 timely, 0 late, 0 unproven, 10000 withdrawn\nLeft out: " in receipt
    bid = tree("vault2/sealed/acme/bid")
    assert len(bid) == 980 and all(path.startswith(b"300/") for path in bid)
    assert run("release", "vault2", "out").returncode == 0


with cleanup():
    a_rival_keeps_touching_its_files()
    a_rival_keeps_renaming_a_folder()
