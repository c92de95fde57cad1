// The types that running totals are kept in. A narrower one puts more of them in a vector.
//
// The arithmetic wraps because an overflow test would prevent vector code, and so that adding the
// wrapped form of a negative number subtracts. Counts' claims show that each total is exact.

pub trait Total {
  most() -> Int
  wrapped(n: Int) -> Self
  count(self) -> Int
  plus(self, other: Self) -> Self
  minus(self, other: Self) -> Self
}

pub u32 is Total {
  fn most() -> Int { u32.max_value() }
  fn wrapped(n: Int) -> u32 { u32.wrap(n) }
  fn count(self) -> Int { self }
  fn plus(self, other: u32) -> u32 { self +% other }
  fn minus(self, other: u32) -> u32 { self -% other }
}

pub Int is Total {
  fn most() -> Int { Int.max_value() }
  fn wrapped(n: Int) -> Int { n }
  fn count(self) -> Int { self }
  fn plus(self, other: Int) -> Int { self +% other }
  fn minus(self, other: Int) -> Int { self -% other }
}

pub u16 is Total {
  fn most() -> Int { u16.max_value() }
  fn wrapped(n: Int) -> u16 { u16.wrap(n) }
  fn count(self) -> Int { self }
  fn plus(self, other: u16) -> u16 { self +% other }
  fn minus(self, other: u16) -> u16 { self -% other }
}
