import system

// Tells the operator of each problem once, though every pass may meet it again.
pub type Warnings { given: Set<Text> = Set() }

pub fn Warnings.new() -> Warnings { Warnings {} }

pub fn Warnings.give(edit self, message: Str) {
  if @given.has(message) { return }
  @given.add(message)
  Log.line("bidfreeze: warning: {system.unquoted_line(message)}")
}
