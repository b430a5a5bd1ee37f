// What the kernel says about a version of a file. Its change time (ctime) is the evidence, since
// every write, rename, link and `touch` moves it to the present, and no call can set it.
import bytes { Bytes }
import unix { Metadata }

// The kernel stamps a change from a clock that only moves once a tick, which is 10 ms at most. So a
// change just after the deadline can carry a stamp from just before it.
pub const clock_lag = 50ms

// One write is stamped as it begins, however long it takes. Linux cuts it off at 2 GiB, and it's
// taken to run at 10 MB/s or more, which is far below the speed of any local disk.
const max_write_bytes = 2 << 30
const min_bytes_per_ms = 10_000

// Names one version of a file. It leaves out the device, whose number can change at a reboot.
pub data Stamp { inode: Int, size: Int, changed: Moment }

pub Stamp is Bytes

pub fn Stamp.of(metadata: Metadata) -> Stamp {
  Stamp { inode: metadata.inode, size: metadata.size, changed: metadata.changed.moment() }
}

// Returns the latest time at which the stamped change can really have happened. Any change after
// that gets another stamp.
pub fn Stamp.settled(self) -> Moment {
  claim result >= @changed + 50ms

  // Any more allowance than this would cost a file that came in time its mark.
  claim result <= @changed + if @changed.micros() % 1_000_000 == 0 { 1050ms } else { 50ms }

  // A stamp with no fraction may be from a disk that only keeps whole seconds.
  rounding = if @changed.micros() % 1_000_000 == 0 { 1s } else { 0s }
  @changed + (rounding + clock_lag)
}

// Returns the latest time at which the stamped change can have ended, if it was one long write.
pub fn Stamp.finished(self) -> Moment {
  claim result >= @settled()
  claim result <= @settled() + 215s
  claim if @size >= 0 { (result - @settled()).ms() * 10_000 <= @size }

  @settled() + Duration.from_ms(@size.clamp(0, max_write_bytes) / min_bytes_per_ms)
}

pub proof fn modification_time_is_ignored(honest: Metadata, backdated: Metadata) {
  require backdated == Metadata { ..honest, modified: backdated.modified }

  claim Stamp.of(backdated) == Stamp.of(honest)
}

fn stamp_at(ms: Int) -> Stamp { Stamp { inode: 1, size: 1, changed: Moment.from_ms(ms) } }

expect stamp_at(7_001).settled() == Moment.from_ms(7_051)
expect stamp_at(7_000).settled() == Moment.from_ms(8_050)
expect stamp_at(7_001).finished() == Moment.from_ms(7_051)
expect Stamp { ..stamp_at(1), size: 400_000_000 }.finished() == Moment.from_ms(40_051)
expect Stamp { ..stamp_at(1), size: 1 << 50 }.finished() == Moment.from_ms(214_799)
