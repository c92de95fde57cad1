// What the scripts in test/ use in place of `expect`.

pub fn check(holds: Bool, rule: Str) {
  if not holds { panic("broken: {rule}") }
}
