// A string of bits that can be edited anywhere, and that counts the ones before a position or finds
// the nth one in logarithmic time.
//
// Positions are numbered from zero, and a range leaves out its end. As with a List, looking up a
// bit that isn't there returns none, and any other use of a position outside the string panics.

pub module

import ./storage/operator
import ./storage/string

// Its methods and their claims are in storage/string.stet.
pub type BitString = string.BitString
pub type Iter = string.Iter

// How to combine two strings: `:and`, `:or`, `:xor` or `:and_not`.
pub type Operator = operator.Operator

pub const max_size = string.max_size
