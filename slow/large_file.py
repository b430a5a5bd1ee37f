#!/usr/bin/env python3
# A rival's file of 9 GB is being copied at the close. This needs that much free disk, so the gate
# leaves it out. Run it in an empty folder, with the built program's path in PROGRAM.
import os, sys, time

sys.path.insert(0, os.path.join(os.path.dirname(os.path.abspath(__file__)), "../test"))
from tenders import cleanup, freeze, outcome, read, wait_until, write

SIZE = 9_000_000_000

with cleanup():
    write("inbox/bolt/price", b"200")
    write("inbox/cork/large", b"")
    os.truncate("inbox/cork/large", SIZE)
    time.sleep(0.2)
    deadline = time.time() + 5
    process = freeze("inbox", "vault", deadline)
    wait_until(deadline - 3)
    write("inbox/acme/price", b"100")
    os.remove("inbox/bolt/price")

    # It's stopped, so that the late changes are sure to come before the closing pass.
    wait_until(deadline - 0.02)
    process.kill()
    process.wait()
    wait_until(deadline + 0.02)
    write("inbox/acme/price", b"90")
    write("inbox/bolt/note", b"late")
    assert freeze("inbox", "vault", deadline).wait() == 0

    assert outcome("vault", "acme", "price") == ("unproven", b"100")
    assert outcome("vault", "bolt", "price") == ("withdrawn", None)
    assert b'\ntimely "large"\n' in read("vault/sealed/cork/receipt.txt")
    assert os.path.getsize("vault/sealed/cork/bid/large") == SIZE
