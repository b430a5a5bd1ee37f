import system

// A bidder can raise warnings about ever new names, so one is forgotten some time after this many
// others have come up since it last did. That's one for each file of the largest inbox.
const remembered = 100_000

// Tells the operator of each problem once, though every pass may meet it again.
pub type Warnings { given: Set<Text> = Set(), older: Set<Text> = Set(), is_held_back: Bool = false }

pub fn Warnings.new() -> Warnings { Warnings {} }

// Prints nothing, and keeps the messages for `give_all`.
pub fn Warnings.held_back() -> Warnings { Warnings { is_held_back: true } }

pub fn Warnings.give(edit self, message: Str) {
  if @given.has(message) { return }
  @given.add(message)
  if @is_held_back { return }
  if not @older.has(message) {
    Log.line("bidfreeze: warning: {system.unquoted_line(message)}")
  }

  if @given.size >= remembered { @older = replace(edit @given, Set()) }
}

pub fn Warnings.give_all(edit self, held_back: Warnings) {
  for message in held_back.given { @give(message) }
}

test "a lasting problem is told once, and those that have gone don't pile up" {
  var notices = Warnings.new()
  for number in 0..5 * remembered / 2 {
    if number % 1000 == 0 { notices.give("lasting") }
    notices.give("{number}")
  }

  expect Log.line.calls.size == 5 * remembered / 2 + 1
  expect notices.given.size + notices.older.size <= 2 * remembered
}
