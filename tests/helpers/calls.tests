// Short ways for a test to make a call.

import bit_string { BitString, Operator }
import runtime
import sim
import tasks

pub fn parsed(text: Str) -> BitString { BitString.parse(text) else panic("it has only 0s and 1s") }

// Makes the call on a copy of the string.
pub fn expect_panic(original: BitString, call: fn(edit BitString)) {
  sim.allow_panics(1)
  expect tasks.isolated(() => {
    var string = copy original
    call(edit string)
  }) fails tasks.StopReport { reason: :panic, .. }
}

// Returns the new string, and what combining in place leaves.
pub fn in_both_forms(first: BitString, operator: Operator, second: BitString) -> List<BitString> {
  var edited = copy first
  edited.combine(operator, 0, second)
  [first.combined(operator, second), edited]
}

pub fn memory_left() -> Int {
  runtime.read(:memory_left) else panic("the work has a limit")
}
