#!/usr/bin/env python3
# Seals 500 bids of 40 files each. It's started with just the margin that so many files need, and
# everyone has to come out timely whichever side of the deadline they were copied on.
import subprocess, time
from tenders import cleanup, freeze, write

bidders = [f"bidder{number}" for number in range(500)]
for bidder in bidders:
    for number in range(40):
        contents = f"{bidder} {number}\n" * (number * 20)
        write(f"inbox/{bidder}/part{number % 4}/file{number}", contents.encode())

time.sleep(1.1)
with cleanup():
    process = freeze("inbox", "vault", time.time() + 2, stdout=subprocess.PIPE, text=True)
    output = process.communicate()[0]
    assert process.returncode == 0
    assert output.count(": 40 timely, 0 late, 0 unproven, 0 withdrawn\n") == len(bidders)
    for bidder in bidders:
        subprocess.run(["diff", "-r", f"inbox/{bidder}", f"vault/sealed/{bidder}/bid"], check=True)
