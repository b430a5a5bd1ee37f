import system

// Tells the operator of each problem once, though every pass may meet it again.
pub type Warnings { given: Set<Text> = Set(), is_held_back: Bool = false }

pub fn Warnings.new() -> Warnings { Warnings {} }

// Prints nothing, and keeps the messages for `give_all`.
pub fn Warnings.held_back() -> Warnings { Warnings { is_held_back: true } }

pub fn Warnings.give(edit self, message: Str) {
  if @given.has(message) { return }
  @given.add(message)
  if not @is_held_back {
    Log.line("bidfreeze: warning: {system.unquoted_line(message)}")
  }
}

pub fn Warnings.give_all(edit self, held_back: Warnings) {
  for message in held_back.given { @give(message) }
}
