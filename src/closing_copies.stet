// The copying that a run does between the closing pass and the seal.
part of freezing

// Copies what the closing pass found and the provisional rounds hadn't copied. If the agency's own
// machine is why a file can't be, this copies the others and then fails, so that no bid is sealed
// short of a file that another try could save.
fn Run.copy_the_rest(edit self) {
  // A file that's under a lease goes to the back of the queue. The kernel breaks each one 45 s
  // after that first try, so one minute does for them all. One that's been renewed isn't copied.
  var left = @copy_wanted(leases_until: none)
  if left > 0 { left = @copy_wanted(leases_until: Clock.now() + 1m) }

  @store.sync_copies()
  @store.commit()
  if left > 0 {
    fail error.other(
      "nothing is sealed yet, with {left} left to copy: mend that, and run this again"
    )
  }
}

// Returns how many files are worth another try. A leased one is, unless it has been waited for.
fn Run.copy_wanted(edit self, leases_until: Moment?) -> Int {
  var left = 0
  for version in @store.ledger.wanted() {
    lease_wait = if leases_until is some(until) { max(until - Clock.now(), 0s) } else { 0s }
    copying.make_closing_copy(edit @store, @inbox_folder, version, lease_wait) catch e {
      match e {
        SourceFailed(failure) if failure.is_final() =>
          copying.warn_unless_changed(edit @notices, failure)
        SourceFailed(failure) if failure.is_lease() and leases_until is not none => {
          @notices.give("{receipts.quote(version.path)} is still under a lease, and isn't copied")
        }
        SourceFailed(SourceFailed { cause }) | io.Error(cause) => {
          copying.warn_not_copied(edit @notices, version.path, cause)
          left += 1
        }
      }
    }
  }

  left
}
