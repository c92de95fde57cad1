// Short ways for a test to make a call.

import bit_string { BitString }
import sim
import tasks

pub fn parsed(text: Str) -> BitString { BitString.parse(text) else panic("it has only 0s and 1s") }

// Makes the call on a copy of the string.
pub fn expect_panic(original: BitString, call: fn(edit BitString)) {
  sim.allow_panics(1)
  expect tasks.isolated(() => {
    var string = copy original
    call(edit string)
  }) fails tasks.StopReport { reason: :panic, .. }
}
