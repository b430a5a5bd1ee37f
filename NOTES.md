# Notes

## Open questions about the spec
None.

## Rules that must always hold
1. Nothing that arrived or changed after the deadline gets into a sealed bid, and no bytes written after
   it are ever sealed as timely.
2. Backdating a file's modification time never makes it timely.
3. The same cutoff applies to every bidder, whatever order they're copied in.
4. A file seen to be withdrawn before the deadline is left out of the sealed bid.
5. A late change or removal doesn't cost me my earlier copy, and my receipt records the doubt.
6. A file that was seen finished in time, within the limit, and left alone in a folder that provably
   stayed put, is sealed as timely. Where this and rule 1 can't both be shown, rule 1 wins.
7. A sealed bid is whole, read-only, matches its receipt, and holds nothing of anybody else's.
8. However long a rival keeps changing its files, my finished file gets its turn to be copied. If I keep
   to README.md's margins and the limit, and leave my folder alone, no rival can cost me a timely mark.
9. Before the deadline, the vault keeps at most twice the limit in copies for one bidder.
10. A move of the deadline is made whole or not at all, even if the program is killed, and my receipt
    shows every move, once each.
11. No run of the close changes a vault that's sealed, or one that isn't its own, and no ruling changes
    a sealed bid or receipt.
12. An accepted ruling is never lost, even to a crash, another ruling at the same moment, or running
    the close again.
13. My released bid holds exactly my timely files and the versions ruled in, byte for byte as on my
    receipt. No ruling lets in a file marked late or withdrawn.

## Other rules
These are the ones that neither SPEC.md nor README.md gives.

### Changes around the deadline
- Any change counts, even `chmod` or a new hard link. One at the deadline exactly is late. Late files
  are never opened.
- A change in the last 50 ms before the deadline is unproven, for everyone, since the kernel's clock
  may be that far behind. On a disk that keeps whole seconds, so is one in the last second, and a
  file has to be written a second before its margin.
- Everyone is judged as if the closing pass had come to them last. So a late change costs a timely mark
  if it comes before that pass ends. What changes afterwards isn't on the receipt, unless that spoils a
  copy that's still to be made.
- If a folder and the one above it both change between the deadline and the end of the closing pass,
  its files are unproven. Linux's times can't show that it wasn't moved out before the deadline and back
  after. The one above may be the inbox, which a latecomer's new folder changes.
- A file that's missing at the close is withdrawn if a pass saw it gone, or if its folder hadn't
  changed since before the deadline. Otherwise it's unproven.

### Passes
- A pass starts 1.95 s and 0.45 s before the deadline, and from the first of those on, every 100 ms if
  it can. It sees a file finished if that was last changed 50 ms before it began, and is closed by the
  end of its round.
- A pass that runs out of time only counts for the smaller bids. So if one bidder has far more files
  than the margins allow, the others are still seen in time, but that one may not be. Folders and links
  count as files, for the margins. The passes have their own thread, but no processor of their own.
- A provisional pass that comes to a folder a second time, since it has been moved, leaves it for the
  next.
- A pass that can't list a folder withdraws nothing in it, and a file there that was seen finished stays
  so. If the closing pass can't list it, its files are unproven, with the reason `unreadable`.
- What the passes saw is lost if the program is stopped before it has saved the ledger.

### Files that are still being written
- A file that's open for writing, or under a write lease, gets no provisional copy. If the closing pass
  finds it so, that version is unproven, unless it had already been copied. A file whose writer closes
  it between the last 50 ms and the end of the closing pass is unproven either way.
- At the close, leases get one minute's wait for them all. A file that's still leased then is unproven,
  and the seal goes ahead.
- A file whose writers Linux won't report waits 1 s for each 10 MB, up to 215 s, before it's queued for
  a provisional copy.
- Checking a file for writers can, very rarely, make a bidder's own `O_NONBLOCK` open of it fail with
  EAGAIN.

### Copies and the limit
- Until the deadline, half of the copying time goes to the smallest files, and half to those that have
  waited longest. So once the pass that saw a file finished has ended, it waits at most about twice as
  long as it takes to copy it and the files that were already waiting, whatever comes after it. Saving
  the ledger and keeping up the watch come on top of that.
- Files that one pass found are copied smallest first, across all bidders, and so is all that's left at
  the close. A long copy pauses for each new pass, and shares the time with the smaller files that it
  found. A file's wait starts again if it changes, if its copy fails or has no room, or if the program
  is restarted.
- Provisional work stops 50 ms before the deadline, and a copy that's cut short then starts again after
  the closing pass.
- A file that's over the limit says so on its receipt, whatever other doubts there are. Its earlier
  copy may be of that very version. Each name of a hard link counts toward the limit.
- `--max-bid` can't be above 2^63 - 1. Leaving it out is the same as giving the default, so a vault with
  another limit refuses that, and gives its own.
- A copy takes its whole length from its bidder's room as it begins, and the one that it replaces counts
  until the new one is saved. One that's waiting for room is tried again after each pass, and at the
  close. Where Linux won't report writers, that wait can cost a timely mark.
- Copies leave 64 MiB of the vault's disk free. If a file won't fit at the close, or a disk fails,
  nothing is sealed. The saved closing pass stands, and the next run finishes once that's mended or
  the file has been removed from the inbox, which makes it unproven.

### What isn't opened
- Links, pipes, devices, hard links to a file whose owner isn't its folder's, other mounts, and paths
  of over 4,095 bytes are listed as unproven.
- A folder that's too deep, even if only for the hard limit on open files, is one doubt, with the reason
  `unreadable`. Files in it that no pass saw aren't listed.
- Anything directly in the inbox that isn't a folder is ignored, with a warning.

### Receipts, sealed bids and warnings
- Every folder that was ever seen in the inbox gets a receipt, even if it's empty, late or gone.
- Receipts give times in UTC, and write quotes, backslashes, control characters and bytes that aren't
  UTF-8 in a name as `\xNN`.
- The withdrawn names that are dropped are those that were first seen earliest. A receipt can list more
  than 10,000, since those that only the closing pass finds gone are all on it. Its `Left out:` line
  stays even if the dropped files have all been put back, and its totals only count what it lists.
- A sealed bid keeps names and bytes, but not empty folders, owners, modes or times. Only the vault's
  owner can read it. The same goes for a released one, whose folders its owner can change.
- A warning is given once, but may come again if 100,000 others have come up since it last did.

### A vault or an inbox that's replaced or used again
- A vault is for one inbox, and neither may be inside the other. If another folder takes the inbox's
  place before the last 50 ms, the run stops. If that's only found afterwards, the bids are sealed from
  the old one, with a warning.
- A run or a ruling keeps to the folder that it opened, even if that's renamed, or VAULT is a link
  that's pointed elsewhere. If the folder is removed or emptied, or gets a ledger that the run didn't
  write, the run says so after its next pass, and exits with 1.
- A second run on a sealed vault prints the totals on its receipts, or exits with 1 if the ledger there
  is from before the close. A run that's killed just after the seal can leave VAULT/copies, which then
  stays. Nothing needs it, and it can be removed by hand.

### Moving the deadline
- A vault's deadline only changes by `--was`. A vault that's missing a copy, or is for another inbox or
  limit, can't be moved until that's put right.
- If a move would go too far back, the refusal says how far back it can go.
- Only the latest move's command can be run again as usual, with or without `--was`. An earlier one's is
  a new move if the deadline is back at its OLD, and is refused otherwise.
- Times are kept to the microsecond, so an OLD and a NEW within the same one are the same moment, which
  exits with 2.
- Below its deadline, a receipt has a line `Moved from OLD to NEW at TIME` for each move, oldest first.

### Rulings and releases
- `doubts`, `rule` and `release` need no inbox, and exit with 1 if the vault isn't sealed.
- Doubts are numbered from 1, by bidder and then path. They come from the ledger, so a missing or
  altered receipt changes no number, and only gets a warning from `doubts` and `rule`.
- A doubt with neither version can be ruled `none` by its number, which goes on record. A reason
  doesn't cover it. A number that no doubt has exits with 1, and a WHICH that's neither digits nor a
  reason exits with 2.
- If a ruling by reason would put a file and a folder at one path for any bidder, it's recorded for
  nobody.
- The record of rulings is VAULT/rulings. One that's damaged, or is another tender's, stops all three
  commands until it's put back. If it's removed, every doubt is open again.
- `rulings.txt` has every ruling on its bidder's files, oldest first, and is empty if there are none. It
  quotes the path, NAME and TEXT as a receipt quotes a name, and leaves out the doubts' numbers.
- `sha256sum -c` needs coreutils 9 for a name with a carriage return, and can't open a path that's over
  4,095 bytes with its `bid/`.
- `release` goes by the rulings as they stood when it began, and doesn't check the versions that it
  leaves out. Missing folders above OUT are made, as they are for a vault.
- A killed release leaves `.partial-tree-of-OUT` beside OUT, and the next release to OUT clears it.
  So OUT's own name can have at most 238 bytes. While one release is building it, another exits with 1.

### Vaults from older builds
- One that isn't sealed yet is judged by today's rules. Files that it had noted in a folder that's now
  too deep are unproven, with any earlier copies sealed. It drops its excess withdrawn names at its next
  provisional pass, but keeps all its copies, even if they come to more than twice the limit.
- One from before `--was` came in doesn't say when it last noted anything. Until it next does, that's
  taken to be its ledger's change time, so its disk has to keep this machine's time.
- One from before `--max-bid` came in takes the first limit that it's given, unless it's sealed. If it
  is, it's only released if today's rules give the same receipts. Otherwise they can't be told from
  altered ones: `release` refuses, and `doubts` and `rule` warn, and go by today's rules.
- A build from before the limit on withdrawn names takes a ledger that this one has saved for damaged.
