// An editor folds some lines of a file out of sight. It keeps a flag for each line, which is set if
// the line is visible, and uses those to go between line numbers and rows on the screen.

import ../bit_string { BitString }

fn print_screen(title: Str, lines: [Text], visible: BitString) {
  Console.print("{title} ({visible})")
  for row in 0..visible.count_ones() {
    line = visible.nth_one(row) else panic("each row shows a visible line")
    Console.print("  row {row} is line {line}: {lines[line]}")
  }
}

fn main() {
  var lines: List<Text> = ["Fruit", "- apples", "- pears", "Bread", "- rye"]
  var visible = BitString.filled(lines.size, true)

  visible.set_range(1, 3, false)
  print_screen("Fold the fruit", lines, visible)

  // The flags shift along with the lines, so the same two stay hidden.
  lines.insert(0, "SHOPPING")
  visible.insert(0, true)
  lines.remove(5)
  visible.remove(5)
  print_screen("Add a title, and delete the rye", lines, visible)

  Console.print("{lines[4]} is on row {visible.ones_before(4)}")
}
