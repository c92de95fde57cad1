// A leaf has *slack* if unpacking it, or merging it with a neighbor, would save room. Taking that
// up at once would rebuild a spot each time that it's edited back and forth. So a tree lets the
// last two leaves that got some keep it, which is enough for a spot that lies across two.
//
// This is where those leaves start. No answer depends on it. A leaf that's split or merged has no
// slack, so its old start may end up inside another or outside the tree, and then stands for the
// nearest leaf. So a root that's a leaf may always have slack.

internal data Slack { older: Int = 0, newer: Int = 0 }

internal inline fn Slack.has(self, start: Int) -> Bool { start == @older or start == @newer }

// Records that the leaf that has a position has gained some bits, or lost them.
internal inline fn Slack.add(edit self, at: Int, bits: Int) {
  // Most strings have none to move, which is quicker to test.
  if (@older | @newer) == 0 { return }

  @older += if at < @older { bits } else { 0 }
  @newer += if at < @newer { bits } else { 0 }
}

// Returns the starts in a copy of a range. One that's outside it moves to its edge, or slices of
// slices could take it ever further away.
internal inline fn Slack.within(self, from: Int, to: Int) -> Slack {
  Slack { older: @older.clamp(from, to) - from, newer: @newer.clamp(from, to) - from }
}
