#!/usr/bin/env python3
# One bidder's deep folders mustn't hold up everybody's seal, or the release.
import os, time
from tenders import cleanup, fill_chain, freeze, outcome, read, run, write


def seal_and_release(home):
    """Returns Acme's receipt."""
    write(f"{home}/inbox/bolt/price", b"200")
    deadline = time.time() + 5
    process = freeze(f"{home}/inbox", f"{home}/vault", deadline)
    try:
        assert process.wait(timeout=15) == 0
    finally:
        process.kill()
    assert outcome(f"{home}/vault", "bolt", "price") == ("timely", b"200")
    assert run("release", f"{home}/vault", f"{home}/out", timeout=10).returncode == 0
    assert read(f"{home}/out/bolt/bid/price") == b"200"
    return read(f"{home}/vault/sealed/acme/receipt.txt")


def one_chain(depth):
    fill_chain(f"chain{depth}/inbox/acme", ["a"] * depth, 2000)
    receipt = seal_and_release(f"chain{depth}")
    if depth <= 100:
        assert b"\nFiles: 2000 timely, 0 late, 0 unproven, 0 withdrawn\n" in receipt
    else:
        assert b"\nFiles: 0 timely, 0 late, 1 unproven, 0 withdrawn\n" in receipt
        assert b'\nunproven "%b"\n' % (b"a/" * 101) in receipt


def many_chains_with_a_file_at_every_level():
    for chain in range(10):
        top = f"chains/inbox/acme/{chain}"
        fill_chain(top, ["a"] * 1500, 0)
        for level in range(1500):
            os.mknod(f"{top}/{'a/' * level}price")
    assert b"\nFiles: 1000 timely, 0 late, 10 unproven," in seal_and_release("chains")


with cleanup("chain*"):
    for depth in [2040, 101, 100]:
        one_chain(depth)
    many_chains_with_a_file_at_every_level()
