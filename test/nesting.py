#!/usr/bin/env python3
# One bidder's deep folders mustn't hold up everybody's seal, or the release.
import subprocess, time
from tenders import fill_chain, freeze, outcome, read, run, write


def seal_and_release(home):
    """Returns Acme's receipt."""
    write(f"{home}/inbox/bolt/price", b"200")
    deadline = time.time() + 5
    process = freeze(f"{home}/inbox", f"{home}/vault", deadline)
    try:
        assert process.wait(timeout=15) == 0
    finally:
        process.kill()
    assert outcome(f"{home}/vault", "bolt", "price") == ("timely", b"200")
    assert run("release", f"{home}/vault", f"{home}/out", timeout=10).returncode == 0
    assert read(f"{home}/out/bolt/bid/price") == b"200"
    return read(f"{home}/vault/sealed/acme/receipt.txt")


def a_chain_of_2040_folders():
    fill_chain("chain/inbox/acme", ["a"] * 2040, 2000)
    seal_and_release("chain")


try:
    a_chain_of_2040_folders()
finally:
    subprocess.run("chmod -R u+rwx . && rm -rf chain*", shell=True, check=True)
