# Notes

## Open questions about the spec
- **Does an unproven file count?** That's the agency's decision. The sealed bid holds the last copy
  known to be from before the deadline, and the receipt says why it's unproven.
- **Is a bid at 12:00:00 exactly on time?** No: a change at the deadline is late.
- **Should late files be kept?** They're listed on the receipt and never opened, as a late envelope
  isn't. They stay in the inbox.

## Rules that must always hold
1. Nothing that arrived or changed after the deadline gets into a sealed bid.
2. Backdating a file's modification time never makes it timely.
3. The same cutoff applies to every bidder, whatever order they're copied in.
4. A file seen to be withdrawn before the deadline is left out of the sealed bid.
5. A late change or removal doesn't cost me my earlier copy, and my receipt records the doubt.
6. A file that was finished in time, and then left alone, is sealed as timely.
7. A sealed bid is whole, read-only, matches its receipt, and holds nothing of anybody else's.
