# Notes

## Open questions about the spec
None.

## Rules that must always hold
1. Nothing that arrived or changed after the deadline gets into a sealed bid.
2. Backdating a file's modification time never makes it timely.
3. The same cutoff applies to every bidder, whatever order they're copied in.
4. A file seen to be withdrawn before the deadline is left out of the sealed bid.
5. A late change or removal doesn't cost me my earlier copy, and my receipt records the doubt.
6. A file that was seen finished in time, within the limit, and left alone in a folder that provably
   stayed put, is sealed as timely.
7. A sealed bid is whole, read-only, matches its receipt, and holds nothing of anybody else's.
8. No bytes written after the deadline are ever sealed as timely.
9. If I keep to README.md's margins and the limit, and leave my folder alone, no rival can cost me a
   timely mark.
10. My released bid holds exactly my timely files and the versions ruled in, byte for byte as on my
    receipt.
11. An accepted ruling is never lost, even to a crash, another ruling at the same moment, or running
    the close again.
12. No ruling changes a sealed bid or receipt, or lets in a file marked late or withdrawn.
13. Before the deadline, the vault keeps at most twice the limit in copies for one bidder.
14. My receipt shows every move of the deadline, once each.
15. A move is made whole or not at all, even if the program is killed.
16. No run of the close changes a vault that's sealed, or one that isn't its own.
17. However long a rival keeps changing its files, my finished file gets its turn to be copied.

## Other rules
- Whether an unproven file counts is the agency's decision. The sealed bid holds the last copy known
  to be from before the deadline, and the receipt says why it's unproven.
- Where rules 1 and 6 can't both be shown, rule 1 wins.
- A change at the deadline exactly is late. Late files are listed on the receipt and never opened, and
  stay in the inbox.
- A change just after the deadline costs a timely mark if it comes before the closing pass ends, for
  everyone alike. The earlier copy is sealed, as unproven.
- If a folder and the one above it both change between the deadline and the end of the closing pass,
  its files are unproven, with their earlier copies sealed. Linux's times can't show that it wasn't
  moved out before the deadline and back after.
- A change in the last 50 ms before the deadline is unproven, for everyone, since the kernel's clock
  may be that far behind. On a disk that keeps whole seconds, so is one in the last second, and a
  file has to be written a second before its margin.
- A pass starts 1.95 s and 0.45 s before the deadline, and from the first of those on, every 100 ms if
  it can. It sees a file finished if that was last changed 50 ms before it began, and is closed by the
  end of its round. One that runs out of time only counts for the smaller bids.
- Folders and links count as files, for the margins. If one bidder has far more, the smaller bids are
  still seen in time, but that one may not be.
- A provisional pass that comes to a folder a second time, since it has been moved, leaves it for the
  next.
- What the passes saw is lost if the program is stopped before it has saved the ledger.
- A file that's open for writing, or under a write lease, gets no provisional copy. If the closing pass
  finds it so, that version is unproven, unless it had already been copied. A file whose writer closes
  it between the last 50 ms and the end of the closing pass is unproven either way.
- A file whose writers Linux won't report waits 1 s for each 10 MB, up to 215 s, before it gets a
  provisional copy. It has no margins, and then waits its turn like any other.
- Everyone is judged as if the closing pass had come to them last. What changes once it has ended
  isn't on the receipt, unless that spoils a copy that's still to be made.
- Any change counts, even `chmod` or a new hard link.
- A file that's missing at the close is withdrawn if a pass saw it gone, or if its folder hadn't
  changed since before the deadline. Otherwise its earlier copy is sealed as unproven.
- The withdrawn names that are dropped are those that were first seen earliest. A receipt can list more
  than 10,000, since those that only the closing pass finds gone are all on it. Its `Left out:` line
  stays even if the dropped files have all been put back. An older vault that isn't sealed drops its
  excess at its next provisional pass.
- A warning is given once, but may come again if 100,000 others have come up since it last did.
- Files that one pass found are copied smallest first, across all bidders, and so is all that's left at
  the close. A long copy pauses for each new pass, and shares the time with the smaller files that it
  found. A file's wait starts again if it changes, if its copy fails or has no room, or if the program
  is restarted.
- Provisional work stops 50 ms before the deadline, and a copy that's cut short then starts again after
  the closing pass.
- A file that's over the limit says so on its receipt, whatever other doubts there are. Its earlier
  copy may be of that very version. Each name of a hard link counts toward the limit, and
  `--max-bid` can't be above 2^63 - 1. Leaving it out is the same as giving the default, so a vault
  with another limit refuses that.
- A copy takes its whole length from its bidder's room as it begins. One that's waiting for room is
  tried again after each pass. Where Linux won't report writers, that wait can cost a timely mark. An
  older vault that holds more than twice the limit keeps it all.
- A copy still counts while it's being replaced, since both are on the disk until the new one is
  saved. So a new version can wait for room even if it would fit in the old one's place.
- Links, pipes, devices, hard links to a file whose owner isn't its folder's, other mounts, and paths
  of over 4,095 bytes are listed as unproven, and never opened. So is a folder that's nested too deep
  for the hard limit on open files.
- A folder that's too deep is one doubt, with the reason `unreadable`, and its files aren't listed. If
  an older vault that isn't sealed had noted them, they're unproven, with any earlier copies sealed.
- Anything directly in the inbox that isn't a folder is ignored, with a warning.
- Every folder that was ever seen in the inbox gets a receipt, even if it's empty, late or gone.
- A sealed bid keeps names and bytes, but not empty folders, owners, modes or times. Only the vault's
  owner can read it. The same goes for a released one, whose folders its owner can change.
- Copies leave 64 MiB of the vault's disk free. If a file won't fit at the close, or a disk fails,
  nothing is sealed. The saved closing pass stands, and the next run finishes once that's mended or
  the file has been removed from the inbox, which makes it unproven.
- Leases get one minute's wait for them all. A file that's still leased then is unproven, with any
  earlier copy, and the seal goes ahead.
- If the ledger is damaged, or a copy is missing or damaged, nothing is sealed until it's put back.
  A new vault can still set aside what hasn't changed since the deadline, but nothing in it is timely.
- A vault is for one inbox, and its deadline only changes by `--was`. If another folder takes the
  inbox's place before the last 50 ms, the run stops. If that's only found afterwards, the bids are
  sealed from the old one, with a warning.
- A run or a ruling keeps to the folder that it opened, even if that's renamed, or VAULT is a link
  that's pointed elsewhere. If the folder is removed or emptied, or gets a ledger that the run didn't
  write, the run says so after its next pass, and exits with 1.
- The deadline only goes back to a time that has gone by if the vault has noted no file, change,
  withdrawal or copy since. Otherwise what it keeps is no longer what stood then (rules 1, 5 and 8), so
  the move is refused, and the message says how far back it can go.
- A move needs `--max-bid` again, if the vault's limit isn't the default. Given another limit, the
  vault gives its own, and the deadline isn't moved.
- Only the latest move's command can be run again as usual. An earlier one's is a new move if the
  deadline is back at its OLD, and is refused otherwise.
- A vault that's missing a copy, or is for another inbox, can't be moved until that's put right.
- A vault from before `--was` came in doesn't say when it last noted anything. Until it next does,
  that's taken to be when its ledger was last saved.
- Times are kept to the microsecond, so an OLD and a NEW within the same one are the same moment.
- A second run on a sealed vault prints the totals on its receipts, or exits with 1 if the ledger there
  is from before the close. A run that's killed just after the seal can leave VAULT/copies, which then
  stays. Nothing needs it, and it can be removed by hand.
- An older vault that isn't sealed yet is judged by today's rules.
- A vault that was sealed before `--max-bid` came in is only released if today's rules give the same
  receipts. Otherwise they can't be told from altered ones: `release` refuses, and `doubts` and `rule`
  warn, and go by today's rules.
- Receipts give times in UTC, and write quotes, backslashes, control characters and bytes that aren't
  UTF-8 in a name as `\xNN`.
- Doubts come from the ledger, so a missing or altered receipt changes no number, and only gets a
  warning from `doubts` and `rule`.
- A doubt with neither version can be ruled `none` by its number, which goes on record. A reason
  doesn't cover it. A number that no doubt has exits with 1, and a WHICH that's neither digits nor a
  reason exits with 2.
- If a ruling by reason would put a file and a folder at one path for any bidder, it's recorded for
  nobody.
- `rulings.txt` is empty if there are none. It quotes the path, NAME and TEXT as a receipt quotes a
  name, and leaves out the doubts' numbers.
- A record of rulings that's damaged, or is another tender's, stops all three commands until it's put
  back. If it's removed, every doubt is open again.
- `release` goes by the rulings as they stood when it began, and doesn't check the versions that it
  leaves out. Missing folders above OUT are made, as they are for a vault.
- A killed release leaves `.partial-tree-of-OUT` beside OUT, and the next release to OUT clears it.
  So OUT's own name can have at most 238 bytes. While one release is building it, another exits with 1.
