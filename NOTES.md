# Notes

## Open questions about the spec
- **Should a file have to be seen at rest before the deadline to be timely?** It needn't today, so a
  bidder can still break rule 1. It maps a file, writes in time, and writes again late, which leaves
  no stamp. The late bytes are timely if no writer is found and the close isn't reported: because the
  program was stopped, the mapping was made through a name that's since been removed, or Linux won't
  report writers. Requiring it would end that, but would leave unproven whatever came after the last
  provisional pass, and everything if the program starts late or can't ask for writers.
- **Should a bid have a limit on its size?** There's none, so the inbox needs a quota, and a limit on
  each file's length, since a sparse file takes no quota. One file that's too large for the vault, or
  whose lease is renewed for ever, stops every seal until the agency removes it. One that takes long
  to copy holds up the passes, so a rival's upload gets no earlier copy and its withdrawal goes
  unseen. The alternative is to mark what's over a limit as unproven, and seal the rest.
- **Should an upload that's open during the last provisional pass be doubted?** It is, unless it's
  written to again, even if it's closed in time. That puts rule 1 above rule 6. The alternative is
  to trust the watch, which misses a writer who uses a removed name.
- **Does an unproven file count?** That's the agency's decision. The sealed bid holds the last copy
  known to be from before the deadline, and the receipt says why it's unproven.
- **Should a folder get the benefit of the doubt?** If a folder and the one above it both change
  between the deadline and the end of the closing pass, Linux's times can't show that it wasn't moved out before
  the deadline and back after. Its files are then unproven, with their earlier copies sealed. The gap
  is a fraction of a second, unless the program wasn't running at the deadline.
- **Which wins when rules 1 and 6 can't both be shown?** Rule 1. A write is stamped as it begins. If no
  provisional pass saw a version at rest, and the watch can't vouch for it, it needs 1 s before the
  deadline for each 10 MB, up to 215 s. Otherwise it's unproven and set aside, though it may well have
  been finished in time. The 10 MB/s is a guess at the slowest disk.
- **Should a change just after the deadline cost a "timely" mark?** It does if it comes before the
  closing pass ends, for everyone alike. The earlier copy is sealed, as unproven.
- **Is a bid at 12:00:00 exactly on time?** No: a change at the deadline is late.
- **Should late files be kept?** They're listed on the receipt and never opened, as a late envelope
  isn't. They stay in the inbox.

## Rules that must always hold
1. Nothing that arrived or changed after the deadline gets into a sealed bid.
2. Backdating a file's modification time never makes it timely.
3. The same cutoff applies to every bidder, whatever order they're copied in.
4. A file seen to be withdrawn before the deadline is left out of the sealed bid.
5. A late change or removal doesn't cost me my earlier copy, and my receipt records the doubt.
6. A file that was finished in time, and left alone in a folder that provably stayed put, is sealed as
   timely.
7. A sealed bid is whole, read-only, matches its receipt, and holds nothing of anybody else's.

## Other rules
- A change in the last 50 ms before the deadline is unproven, for everyone, since the kernel's clock
  may be that far behind. On a disk that keeps whole seconds, so is one in the last second.
- A file that's open for writing, or under a write lease, gets no provisional copy. If it was so in
  the last provisional pass or the closing pass, that version is unproven, unless it had already been
  copied. A file whose writer closes it between the last 50 ms and the end of the closing pass is
  unproven either way.
- The watch can't vouch for a file with a second name, or one whose writers Linux won't report. The
  second kind also waits 1 s for each 10 MB before it gets a provisional copy.
- Everyone is judged as if the closing pass had come to them last. What changes once it has ended
  isn't on the receipt, unless that spoils a copy that's still to be made.
- Any change counts, even `chmod` or a new hard link.
- A file that's missing at the close is withdrawn if a pass saw it gone, or if its folder hadn't
  changed since before the deadline. Otherwise its earlier copy is sealed as unproven.
- Files are copied smallest first, across all bidders. No pass is made in the middle of a copy, but
  provisional work stops 50 ms before the deadline, even if that cuts one short.
- Links, pipes, devices, hard links to a file whose owner isn't its folder's, other mounts, and paths
  of over 4,095 bytes are listed as unproven, and never opened. So is a folder that's nested too deep
  for the hard limit on open files.
- Anything directly in the inbox that isn't a folder is ignored, with a warning.
- Every folder that was ever seen in the inbox gets a receipt, even if it's empty, late or gone.
- A sealed bid keeps names and bytes, but not empty folders, owners, modes or times. Only the vault's
  owner can read it. Handing it out is the agency's job.
- Copies leave 64 MiB of the vault's disk free. If a file won't fit at the close, or is still under a
  lease after one minute's wait for them all, or a disk fails, nothing is sealed. The saved closing
  pass stands, and the next run finishes once that's mended or the file has been removed from the
  inbox, which makes it unproven.
- If the ledger is damaged, or a copy is missing or damaged, nothing is sealed until it's put back.
  A new vault can still seal what hasn't changed since the deadline.
- A vault is for one inbox and one deadline. An extended deadline needs a new vault. If another folder
  takes the inbox's place before the last 50 ms, the run stops. If that's only found afterwards, the
  bids are sealed from the old one, with a warning.
- Receipts give times in UTC, and write quotes, backslashes, control characters and bytes that aren't
  UTF-8 in a name as `\xNN`.
