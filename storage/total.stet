// The types that running totals are kept in. A narrower one puts more of them in a vector.
//
// The arithmetic wraps because an overflow test would prevent vector code, and so that adding the
// wrapped form of a negative number subtracts. Whoever picks the type sees that its totals fit.

pub trait Total {
  wrapped(n: Int) -> Self
  count(self) -> Int
  plus(self, other: Self) -> Self
  minus(self, other: Self) -> Self
}

pub u32 is Total {
  fn wrapped(n: Int) -> u32 { u32.wrap(n) }
  fn count(self) -> Int { self }
  fn plus(self, other: u32) -> u32 { self +% other }
  fn minus(self, other: u32) -> u32 { self -% other }
}

pub Int is Total {
  fn wrapped(n: Int) -> Int { n }
  fn count(self) -> Int { self }
  fn plus(self, other: Int) -> Int { self +% other }
  fn minus(self, other: Int) -> Int { self -% other }
}

pub u16 is Total {
  fn wrapped(n: Int) -> u16 { u16.wrap(n) }
  fn count(self) -> Int { self }
  fn plus(self, other: u16) -> u16 { self +% other }
  fn minus(self, other: u16) -> u16 { self -% other }
}
