#!/usr/bin/env python3
# Seals 500 bids of 40 files each. It's started with just the margin that so many files need, and
# everyone has to come out timely whichever side of the deadline they were copied on.
import datetime, os, subprocess, time

bidders = [f"bidder{number}" for number in range(500)]
for bidder in bidders:
    for number in range(40):
        folder = f"inbox/{bidder}/part{number % 4}"
        os.makedirs(folder, exist_ok=True)
        with open(f"{folder}/file{number}", "w") as file:
            file.write(f"{bidder} {number}\n" * (number * 20))

time.sleep(1.1)
deadline = datetime.datetime.fromtimestamp(time.time() + 2, datetime.timezone.utc).isoformat()
try:
    command = [os.environ["PROGRAM"], "inbox", "vault", "--deadline", deadline]
    output = subprocess.run(command, check=True, stdout=subprocess.PIPE, text=True).stdout
    assert output.count(": 40 timely, 0 late, 0 unproven, 0 withdrawn\n") == len(bidders)
    for bidder in bidders:
        subprocess.run(["diff", "-r", f"inbox/{bidder}", f"vault/sealed/{bidder}/bid"], check=True)
finally:
    subprocess.run(["chmod", "-R", "u+rwx", "."], check=True)
