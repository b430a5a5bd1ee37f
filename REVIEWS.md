# Reviews

## 2027-01-07, of 5b3d33e
Tried on the built program, as root, on ext4:
- About 500 random tenders on a real clock, with writes, renames, links, kills and moves of the
  deadline, each compared with what really stood at the deadline, then ruled on and released.
- Moves that are refused, a move of the previous build's vault, odd times, and three signals.
- Odd names through to `sha256sum -c`, and paths through links, `..` and trailing slashes.
- Files swapped for sockets, pipes, links and folders while the closing copies were being made.
- The margins, with up to 80,000 files against a deeply nested rival, and a rival who keeps touching
  30,000 files.
- A copy and a record of rulings cut short, and a vault removed or replaced while in use.

Not tried: a full disk, another user id, and changing a file's blocks with `EXT4_IOC_MOVE_EXT`, which
was refused here (EPERM). Whether that leaves the change time alone, against rule 8, is unknown.

### Bugs
**1. A run whose vault has been replaced destroys the ledger of the vault that took its place.** A clerk
starts again with a new vault of the same name, and the first run is still going:

    at() { date -d "+$1 seconds" -Iseconds; }
    mkdir -p inbox/acme && echo 100 > inbox/acme/price
    tmp/main inbox vault --deadline "$(at 10)" &
    sleep 2; mv vault vault.old
    tmp/main inbox vault --deadline "$(at 3)"
    tmp/main release vault out1     # works
    wait
    tmp/main release vault out2     # exit 1: "sealed/acme/receipt.txt" has been altered
    tmp/main release vault.old out3 # exit 1: the vault isn't sealed

- Right: the second vault is left alone, and can be released again. The first run either seals its own
  vault or stops with 1. NOTES.md says that a sealed vault stays as it is, that its deadline only
  changes by `--was`, and that an accepted ruling is never lost (rule 11).
- Seen: both runs print `Sealed 1 bid` and exit with 0, with no warning. The sealed `vault` now has the
  first run's ledger, and its own is gone for good. It can't be released, and its own command is
  refused as "for another deadline". If it had a ruling, `doubts` calls the record "damaged, or another
  tender's". The first run's vault has sealed trees, and `release` refuses it too.
- The second vault is ruined in the same way after `rm -rf vault` (the first run then exits with 1), and
  when VAULT is a link such as `current` that's pointed at another tender's vault.

**2. One bidder's empty files hold up everybody's seal for minutes.** Acme has a chain of 2,040 folders
named `a`, with 2,000 empty files in the last, all within the 4,095 bytes allowed. Bolt has one file.

- Right: sealed in seconds. README.md has 100,000 files sealed within 10 s, and test/hostile.py means
  nesting to spoil only itself. The same 2,000 files, 100 deep, were sealed in 0.2 s.
- Seen: no bid was sealed until over 5 minutes after the deadline. With 200 files, the seal took 36 s
  and `release` 22 s. At that rate, 20,000 empty files cost an hour, and `--max-bid` doesn't count
  them. It takes a bidder who means harm, and the 200 files' marks were right.

### Known gaps, for the owner to decide
README.md or NOTES.md allows each of these. All were seen.
- **A late change can lift the limit.** With `--max-bid 10`, Acme and Bolt each had files of 4 and 7
  bytes at the deadline. Acme touched the small one afterwards, before the closing pass. Its large one
  became timely, and its sealed bid had both, 11 bytes. Bolt's large one was neither sealed nor set
  aside, so no ruling can let it in.
- **Copying order can still decide.** Two bidders each closed a 2 GB file 0.6 s early, and touched it
  at the same moment, 4.5 s after the deadline. One was timely. The other had no version left to rule on.
- **A deadline that was typed too late can't be put right once a late upload has been noted.** The move
  is refused, and a new vault makes nothing timely, so every file in time needs a ruling.
- **One damaged copy stops every bid from being sealed,** even with the same version untouched in the
  inbox. There's nothing to put back, and after the deadline a new vault makes nothing timely.
- **A latecomer can put others in doubt.** With the program held up at the deadline, a new folder in the
  inbox made the untouched files of each bidder who had added a late file `folder-moved`.
- **A set-aside version can hold late bytes,** written through a mapping while the program was stopped.
  `doubts` shows it as `not-seen-finished`, like an honest file, and a ruling by that reason covers both.
- **An older record of rulings, put back as the message asks, undoes the later rulings** without a word.
- **The ticket's own command for a move is refused** if the vault has a limit that isn't the default.

### What's proved
In a scratch copy, `stet prove` passed with all of these slips, so README.md now says less:
- A pass marks a file withdrawn if it can't examine it and there's no copy yet. `stet test` passed with
  this one too (the scripts weren't run).
- The sealed trees and OUT are synced before they're filled, and not after. Tests catch both.
- Only the last ruling is saved. Tests catch it.
- A bid that's over the limit loses all of its files. Tests catch it.
