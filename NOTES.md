# Notes

## Open questions about the spec
- **Does an unproven file count?** That's the agency's decision. The sealed bid holds the last copy
  known to be from before the deadline, and the receipt says why it's unproven.
- **Should a folder get the benefit of the doubt?** If a folder and the one above it both change
  between the deadline and the closing pass, Linux's times can't show that it wasn't moved out before
  the deadline and back after. Its files are then unproven, with their earlier copies sealed. The gap
  is a fraction of a second, unless the program wasn't running at the deadline.
- **Is a bid at 12:00:00 exactly on time?** No: a change at the deadline is late.
- **Should late files be kept?** They're listed on the receipt and never opened, as a late envelope
  isn't. They stay in the inbox.

## Rules that must always hold
1. Nothing that arrived or changed after the deadline gets into a sealed bid.
2. Backdating a file's modification time never makes it timely.
3. The same cutoff applies to every bidder, whatever order they're copied in.
4. A file seen to be withdrawn before the deadline is left out of the sealed bid.
5. A late change or removal doesn't cost me my earlier copy, and my receipt records the doubt.
6. A file that was finished in time, and left alone in a folder that provably stayed put, is sealed as
   timely.
7. A sealed bid is whole, read-only, matches its receipt, and holds nothing of anybody else's.
