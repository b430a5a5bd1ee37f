#!/usr/bin/env python3
# No pass goes more than 100 folders down. The closing pass keeps a folder open for each level, so a
# low `ulimit -n` stops it sooner. Whatever the passes did see has to be sealed under that same limit,
# or one bidder's nesting would block every bid.
import os, resource, time
from tenders import cleanup, freeze, outcome, write


def nest(top, depth):
    """Puts a file at every level."""
    for level in range(depth):
        write(f"{top}/{'d/' * level}price", b"100")


def seal(inbox, vault, deadline, limit):
    def set_limit():
        resource.setrlimit(resource.RLIMIT_NOFILE, (limit, limit))

    return freeze(inbox, vault, deadline, preexec_fn=set_limit)


def check(vault, process):
    assert process.wait() == 0, vault
    assert outcome(vault, "acme", "price") == ("timely", b"100"), vault
    assert outcome(vault, "bolt", "price") == ("timely", b"200"), vault


with cleanup("inbox*", "vault*"):
    # A chain that's too deep for any pass, under the usual limit and those around what 100 need.
    write("inbox/bolt/price", b"200")
    nest("inbox/acme", 1100)
    time.sleep(0.2)
    deadline = time.time() + 3
    limits = {f"vault-limit{limit}": limit for limit in [*range(100, 130, 3), 1024]}
    runs = {vault: seal("inbox", vault, deadline, limit) for vault, limit in limits.items()}
    for vault, process in runs.items():
        check(vault, process)
    deepest = [outcome(vault, "acme", "d/" * 100 + "price")[0] for vault in runs]
    assert deepest[0] == "unproven" and deepest[-2:] == ["timely", "timely"], deepest

    # Each depth around a small limit.
    for depth in range(40, 70):
        write(f"inbox{depth}/bolt/price", b"200")
        nest(f"inbox{depth}/acme", depth)
    time.sleep(0.2)
    deadline = time.time() + 3
    runs = {depth: seal(f"inbox{depth}", f"vault{depth}", deadline, 64) for depth in range(40, 70)}
    for depth, process in runs.items():
        check(f"vault{depth}", process)

    # The draft that a killed run leaves has to be cleared away under that limit too.
    process = seal("inbox69", "vault0", time.time() + 2, 64)
    while not os.path.exists("vault0/copies"):
        assert process.poll() is None
        time.sleep(0.01)
    nest("vault0/sealing/acme/bid", 69)
    check("vault0", process)
