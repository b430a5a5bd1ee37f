# Reviews

## 2027-01-07, of 5b3d33e
Tried on the built program, as root, on ext4:
- About 500 random tenders on a real clock, with writes, renames, links, kills and moves of the
  deadline, each compared with what really stood at the deadline, then ruled on and released.
- Moves that are refused, a move of the previous build's vault, odd times, and three signals.
- Odd names through to `sha256sum -c`, and paths through links, `..` and trailing slashes.
- Files swapped for sockets, pipes, links and folders while the closing copies were being made.
- The margins, with up to 80,000 files against a deeply nested rival, and a rival who keeps touching
  30,000 files.
- A copy and a record of rulings cut short, and a vault removed or replaced while in use.

Not tried: a full disk, another user id, and changing a file's blocks with `EXT4_IOC_MOVE_EXT`, which
was refused here (EPERM). Whether that leaves the change time alone, against rule 8, is unknown.

### Bugs
**1. A run whose vault has been replaced destroys the ledger of the vault that took its place.** A clerk
starts again with a new vault of the same name, and the first run is still going:

    at() { date -d "+$1 seconds" -Iseconds; }
    mkdir -p inbox/acme && echo 100 > inbox/acme/price
    tmp/main inbox vault --deadline "$(at 10)" &
    sleep 2; mv vault vault.old
    tmp/main inbox vault --deadline "$(at 3)"
    tmp/main release vault out1     # works
    wait
    tmp/main release vault out2     # exit 1: "sealed/acme/receipt.txt" has been altered
    tmp/main release vault.old out3 # exit 1: the vault isn't sealed

- Right: the second vault is left alone, and can be released again. The first run either seals its own
  vault or stops with 1. NOTES.md says that a sealed vault stays as it is, that its deadline only
  changes by `--was`, and that an accepted ruling is never lost (rule 11).
- Seen: both runs print `Sealed 1 bid` and exit with 0, with no warning. The sealed `vault` now has the
  first run's ledger, and its own is gone for good. It can't be released, and its own command is
  refused as "for another deadline". If it had a ruling, `doubts` calls the record "damaged, or another
  tender's". The first run's vault has sealed trees, and `release` refuses it too.
- The second vault is ruined in the same way after `rm -rf vault` (the first run then exits with 1), and
  when VAULT is a link such as `current` that's pointed at another tender's vault.

**2. One bidder's empty files hold up everybody's seal for minutes.** Acme has a chain of 2,040 folders
named `a`, with 2,000 empty files in the last, all within the 4,095 bytes allowed. Bolt has one file.

- Right: sealed in seconds. README.md has 100,000 files sealed within 10 s, and test/hostile.py means
  nesting to spoil only itself. The same 2,000 files, 100 deep, were sealed in 0.2 s.
- Seen: no bid was sealed until over 5 minutes after the deadline. With 200 files, the seal took 36 s
  and `release` 22 s. At that rate, 20,000 empty files cost an hour, and `--max-bid` doesn't count
  them. It takes a bidder who means harm, and the 200 files' marks were right.

### Known gaps, for the owner to decide
README.md or NOTES.md allows each of these. All were seen.
- **A late change can lift the limit.** With `--max-bid 10`, Acme and Bolt each had files of 4 and 7
  bytes at the deadline. Acme touched the small one afterwards, before the closing pass. Its large one
  became timely, and its sealed bid had both, 11 bytes. Bolt's large one was neither sealed nor set
  aside, so no ruling can let it in.
- **Copying order can still decide.** Two bidders each closed a 2 GB file 0.6 s early, and touched it
  at the same moment, 4.5 s after the deadline. One was timely. The other had no version left to rule on.
- **A deadline that was typed too late can't be put right once a late upload has been noted.** The move
  is refused, and a new vault makes nothing timely, so every file in time needs a ruling.
- **One damaged copy stops every bid from being sealed,** even with the same version untouched in the
  inbox. There's nothing to put back, and after the deadline a new vault makes nothing timely.
- **A latecomer can put others in doubt.** With the program held up at the deadline, a new folder in the
  inbox made the untouched files of each bidder who had added a late file `folder-moved`.
- **A set-aside version can hold late bytes,** written through a mapping while the program was stopped.
  `doubts` shows it as `not-seen-finished`, like an honest file, and a ruling by that reason covers both.
- **An older record of rulings, put back as the message asks, undoes the later rulings** without a word.
- **The ticket's own command for a move is refused** if the vault has a limit that isn't the default.

### What's proved
In a scratch copy, `stet prove` passed with all of these slips, so README.md now says less:
- A pass marks a file withdrawn if it can't examine it and there's no copy yet. `stet test` passed with
  this one too (the scripts weren't run).
- The sealed trees and OUT are synced before they're filled, and not after. Tests catch both.
- Only the last ruling is saved. Tests catch it.
- A bid that's over the limit loses all of its files. Tests catch it.

## 2027-01-07, second review, of ba30ddc
The code is the same as above. Tried on the built program, as root, on ext4:
- Rivals who keep changing their own folders for minutes, or move one during the closing pass.
- Vaults that were sealed by two older builds, run again and released. An older ledger put back.
- 49,000 bidders, 99,000 files in one folder, and 49,000 folders, with only 256 open files allowed.
  Each kept the 2 s margin, and was sealed in about 10 s or less, and released.
- Names like the program's own files and drafts, or like its escapes for bytes that aren't UTF-8,
  modification times from 1901 to 2446, and two tenders on one inbox at once.
- The shortest and longest intervals, closed and full output streams, and a limit on file size that
  stops a seal and a release until it's lifted.

Not tried: a full disk, another user id, another file system, and a clock that's stepped.

### Bugs
Each of the first three was also run with Acme keeping still, which gave the right answer.

**1. A rival who keeps touching smaller files stops my file from ever getting a provisional copy.** A
late change then loses it altogether. Acme's bid is 5 GB, which is within the limit. In bash:

    mkdir -p inbox/acme inbox/bolt && truncate -s 1000000 inbox/acme/{1..5000}
    close=$(($(date +%s) + 120))
    while ((EPOCHSECONDS < close)); do for f in inbox/acme/*; do touch $f; done; done &
    tmp/main inbox vault --deadline "$(date -d @$close -Iseconds)" &
    sleep 5; head -c 2000000 /dev/urandom > inbox/bolt/price.pdf
    sleep 117; rm inbox/bolt/price.pdf; wait
    tmp/main doubts vault | grep bolt

- Right: Bolt's price is sealed, as timely or from an earlier copy. It was finished 115 s early, and
  removed 2 s late. SPEC.md keeps the earlier copy when something changes late, and so does rule 5.
  README.md only asks for time to copy everything once, and with Acme still, 55 s was enough.
- Seen: `"bolt" "price.pdf" not-copied has:neither ruling:none`. Bolt's bid is empty, no ruling can
  bring the file back, and there's no warning. It was the same with the file in place for 175 s.
  "Smallest first" explains it, but NOTES.md doesn't say that a larger file's turn may never come.

**2. Renaming one folder again and again makes the closing pass late, without a warning.** Acme has 980
empty files below `acme/0/` and 15 nested folders with 250-byte names. Once a second for five minutes,
until about 2 s before the deadline, it renames `0` to `1`, `1` to `2` and so on. Bolt closes `final`
1 s before the deadline, and removes it 3 s after. The inbox has about 1,000 entries throughout.

- Right: `final` is timely, and the bids are sealed at once. With Acme still, that took 0.4 s and 48 MB.
  README.md has a "quick closing pass", saved within 0.5 s for a hundred times as many files.
- Seen: `final` is unproven, "gone after the deadline", and not in the sealed bid. So it had no copy,
  and the closing pass came over 3 s late. Nothing warned of that. The seal came after 41 s, in 3.1 GB
  of memory. The ledger and Acme's receipt were 540 MB each, and the ledger grew for as long as Acme
  went on. `--max-bid` counts none of it.

**3. One bidder can keep the closing pass going for minutes.** Acme has the folders `00000` to `05999`,
all empty but for `00000/b`, which has 10,000 empty files. From 40 ms before the deadline, each time
that `b` is listed (inotify's IN_ACCESS), Acme waits 1 ms and moves it into the next folder. Bolt's
`price` is there from the start, and is removed 30 s after the deadline.

- Right: sealed in seconds, with `price` timely. With Acme still, that took 0.9 s and 30 MB.
- Seen: Acme was still leading the pass on after 165 s, and the seal came after 220 s, in 4.4 GB. So a
  rival decides how long everybody has to leave their folders alone: Bolt's `price` is unproven, with
  its earlier copy. Acme's 10,000 files became 2,990,000 doubts, and `doubts` took 31 s. It did warn
  that the close wasn't fully watched. With 2,000 folders the seal took 61 s, with no warning. It takes
  a bidder who means harm, but no deep nesting, unlike the first review's second bug.

**4. Running the close again can spoil an older vault that's already sealed.** It takes a vault from
before `--max-bid` came in. With the build of 3f403f7, seal an inbox whose `acme/price` has 4 bytes and
is timely. Then, with today's build:

    tmp/main release vault out1                     # works
    tmp/main inbox vault --deadline D --max-bid 3   # the same D; prints "1 timely", and exits with 0
    tmp/main release vault out2                     # exit 1: the receipt "has been altered"

- Right: the second release works. NOTES.md says that a vault that's already sealed stays as it is. It
  also has an older vault take the first limit that it's given, but that can't fairly undo a seal.
- Seen: the ledger is rewritten with the new limit, and any other is refused from then on. So the vault
  can't be released again, and `doubts` lists the timely file as `over-limit` and open.

### Known gaps, for the owner to decide
Both were seen.
- **An older ledger that's put back is believed.** NOTES.md says to put a damaged ledger back. With a
  backup from a few seconds before, two files that had been copied in time were sealed as unproven.
  Nothing said that the ledger was out of date, and putting the newer one back afterwards changed nothing.
- **The check for writers can make a bidder's own write fail.** An uploader that kept opening its file
  with `O_NONBLOCK` was refused with EAGAIN, once in 4 million tries over 19 s. README.md says that the
  inbox is only read.
