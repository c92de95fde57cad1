// The work that calls do, and the memory that they use while they run. The claims only bound the
// tree's depth, so they allow a slow call or a stray copy.

import bit_string { BitString, Operator }
import random
import runtime
import sim
import tasks
import ../support/strings { converted, multiples, noise, stripes }
import ./helpers/calls { memory_left }

fn steps_so_far() -> Int {
  runtime.read(:test_steps) else panic("a test counts its steps")
}

type Call = ask | edit_bits | split_leaf | short_range | set_range | move | rotate

fn Call.make(self, edit bits: BitString, at: Size) {
  long = bits.size() / 4
  match self {
    :ask => {
      expect bits.get(at) is not none and bits.ones_before(at) + bits.zeros_before(at) == at
      expect bits.nth_one(at / 4) != bits.nth_zero(at / 4)
    }
    :edit_bits => {
      bits.insert(at, bits.remove(at + long))
      bits.set(at, bits.flip(at + long))
      for _ in 0..50 { bits.push(true) }
    }
    :split_leaf => bits.insert_all(at, bits.slice(0, 15_000))
    :short_range => {
      bits.flip_range(at, at + 100)
      bits.insert_all(at + long, bits.remove_range(at, at + 100))
    }
    :set_range => bits.set_range(at, at + 20_000, true)
    :move => bits.insert_all(at / 2, bits.remove_range(at, at + long))
    :rotate => {
      var last = bits.split_off(at)
      swap(edit last, edit bits)
      bits.append(last)
    }
  }
}

fn Call.steps(self, size: Size) -> Int {
  var rng = random.new(1), bits = noise(edit rng, 1 << 18)
  while bits.size() < size { bits.append(bits) }

  start = steps_so_far()
  for _ in 0..20 { @make(edit bits, rng.below(size / 2)) }
  steps_so_far() - start
}

// The trees have two and three levels of branches.
test "a call on 64 times as many bits does less than twice the work" {
  call = each(Call.all)
  expect call.steps(1 << 27) < 2 * call.steps(1 << 21)
}

// It grows to three levels of branches and back, so nodes split and merge at every level.
test "an edit that reshapes the tree does less than ten times the average work" {
  var rng = random.new(2), bits = BitString.new(), costs = List<Int>()
  added = noise(edit rng, 15_000)
  for done in 0..6000 {
    start = steps_so_far()
    if done < 3000 { bits.insert_all(0, added) } else { bits.remove_range(0, added.size()) }
    costs.push(steps_so_far() - start)
  }

  expect (try costs.max()) < 10 * costs.sum() / costs.size
}

// Returns the steps that pasting some bits and cutting them out takes, once the spot has settled.
fn steps_back_and_forth(take bits: BitString, at: Size, pasted: BitString) -> Int {
  var start = 0
  for round in 0..20 {
    if round == 10 { start = steps_so_far() }
    bits.insert_all(at, pasted)
    bits.remove_range(at, at + pasted.size())
  }

  steps_so_far() - start
}

// Giving the room back at once would pack and unpack a leaf, or split and merge it, in each round.
test "pasting and cutting at one spot does about as much work in sparse bits as in random ones" {
  (size, at) = (500_000, each(0, 250_000, 24_576, 24_575))
  pasted = each(multiples(2, 200), multiples(2, 1000), multiples(2, 5000), multiples(100, 5000))
  var rng = random.new(12)
  expect steps_back_and_forth(multiples(1000, size), at, pasted)
    < 3 * steps_back_and_forth(noise(edit rng, size), at, pasted) / 2
}

type Form = new_string | in_place | count

// Returns the steps that combining takes. A new string leaves out the position.
fn Form.steps(self, take first: BitString, operator: Operator, at: Size, second: BitString) -> Int {
  var combined = BitString.new()
  start = steps_so_far()
  match self {
    :new_string => combined = first.combined(operator, second)
    :in_place => first.combine(operator, at, second)
    :count => _ = first.count_combined(operator, at, second)
  }

  steps = steps_so_far() - start
  expect combined.size() <= first.size()
  steps
}

test "combining 100 bits into a string that's 64 times as long does less than twice the work" {
  (form, operator, size) = (each(Form.in_place, :count), each(Operator.all), 1_000_000)
  var rng = random.new(4)
  (short, long, second) = (noise(edit rng, size), noise(edit rng, 64 * size), noise(edit rng, 100))
  expect form.steps(long, operator, 32 * size, second)
    < 2 * form.steps(short, operator, size / 2, second)
}

fn Form.steps_on_stripes(self, operator: Operator, count: Int, length: Size) -> Int {
  @steps(stripes(count, length, 0), operator, 0, stripes(count, length, length / 2))
}

test "a run costs no more for being long, and little more in a taller tree" {
  (form, operator) = (each(Form.all), each(Operator.all))
  steps = form.steps_on_stripes(operator, 200, 1 << 17)
  expect form.steps_on_stripes(operator, 200, 1 << 48) < steps + steps / 10
  expect form.steps_on_stripes(operator, 20 * 200, 1 << 17) < 22 * steps
}

test "the runs of a sparse leaf aren't spelled out" {
  form = each(Form.all)
  var rng = random.new(5)
  dense = form.steps(noise(edit rng, 2_000_000), :xor, 0, noise(edit rng, 2_000_000))

  // Converting them gives each leaf a run or two.
  (first, second) = (converted(stripes(100, 20_000, 0)), converted(stripes(100, 20_000, 10_000)))
  expect form.steps(first, :xor, 0, second) < dense / 3
}

test "a run that settles the answer skips the other string" {
  (form, size) = (each(Form.new_string, :count), 2_000_000)
  var rng = random.new(6)
  (dense, zeros) = (noise(edit rng, size), BitString.filled(size, false))
  steps = form.steps(dense, :or, 0, zeros)
  expect form.steps(dense, :and, 0, zeros) < steps / 100
  expect form.steps(zeros, :and, 0, dense) < steps / 100
}

test "combining copies neither string, and a count builds no result" {
  var rng = random.new(7), first = noise(edit rng, 2_000_000), result = BitString.new(), ones = 0
  (second, part) = (noise(edit rng, 2_000_000), noise(edit rng, 100_000))
  expect sim.bytes_allocated(() => { ones = first.count_combined(:xor, 0, second) }) < 5000
  expect sim.bytes_allocated(() => { result = first.combined(:xor, second) })
    < second.heap_bytes() * 5 / 4
  expect sim.bytes_allocated(() => first.combine(:xor, 0, second)) < second.heap_bytes() * 5 / 4
  expect first == result and result.count_ones() == ones
  expect sim.bytes_allocated(() => first.combine(:xor, 777_777, part)) < second.heap_bytes() / 3
}

fn steps_to_remove(take bits: BitString, marks: BitString) -> Int {
  start = steps_so_far()
  bits.remove_marked(marks)
  steps = steps_so_far() - start
  expect bits.size() == marks.count_zeros()
  steps
}

fn steps_to_remove_stripes(count: Int, length: Size) -> Int {
  steps_to_remove(stripes(count, length, 0), stripes(count, length, length / 2))
}

test "removing marks costs no more for longer runs, and little more in a taller tree" {
  steps = steps_to_remove_stripes(200, 1 << 17)
  expect steps_to_remove_stripes(200, 1 << 48) < steps + steps / 10
  expect steps_to_remove_stripes(20 * 200, 1 << 17) < 22 * steps
}

test "removing marks doesn't spell out runs, even if the marks are packed" {
  var rng = random.new(8)
  marks = noise(edit rng, 2_000_000)
  dense = steps_to_remove(noise(edit rng, 2_000_000), marks)
  expect steps_to_remove(BitString.filled(2_000_000, true), marks) < dense / 100
  expect steps_to_remove(converted(stripes(100, 20_000, 0)), marks) < dense / 10
}

test "a long stretch with no marks is skipped" {
  var rng = random.new(9)
  steps = [1_000_000, 64_000_000].map(size => {
    var marks = BitString.filled(size, false)
    marks.set(size / 2, true)
    steps_to_remove(noise(edit rng, size), marks)
  })

  expect steps[1] < 2 * steps[0]
}

test "dense marks take less work together than one at a time" {
  var rng = random.new(10), bits = noise(edit rng, 200_000)
  marks = multiples(each(2, 10), bits.size())
  steps = steps_to_remove(bits, marks)
  start = steps_so_far()
  for n in reverse 0..marks.count_ones() { bits.remove(try marks.nth_one(n)) }
  expect 5 * steps < steps_so_far() - start
}

// Removes the marked bits with only so many bytes to spare, and returns how many bits are left.
fn size_after_removing(spare: Int, strings: fn() -> (BitString, BitString)) -> Size {
  tasks.isolated(limits: tasks.Limits { memory: 50_000_000 }, () => {
    var (bits, marks) = strings()
    ballast = List.filled(memory_left() - spare, u8(0))
    bits.remove_marked(marks)
    expect not ballast.is_empty()
    bits.size()
  })
}

test "removing marks from a hundred million random bits holds less than 4 MB more" {
  (step, left) = each((100, 99_000_000), (2, 50_000_000))
  size = size_after_removing(4_000_000, () => {
    var rng = random.new(11)
    (noise(edit rng, 100_000_000), multiples(step, 100_000_000))
  })

  expect size == left
}

// Their storage is all in the tree's lists, which take over 1 MB for each string.
test "removing marks from long runs doesn't hold a second tree" {
  (count, length) = (20_000, 1 << 20)
  expect size_after_removing(
    100_000,
    () => (stripes(count, length, 0), stripes(count, length, length / 2)),
  ) == count * length / 2
}

test "marks that are picked from the same list with edit_two aren't copied" {
  (i, j) = each((0, 1), (1, 0))
  size = tasks.isolated(limits: tasks.Limits { memory: 50_000_000 }, () => {
    var rng = random.new(13), flags: List<BitString> = [BitString.new(), BitString.new()]
    flags[i] = noise(edit rng, 100_000_000)
    flags[j] = multiples(100, 100_000_000)
    ballast = List.filled(memory_left() - 4_000_000, u8(0))
    flags.edit_two(i, j, (edit bits, edit marks) => bits.remove_marked(marks))
    expect not ballast.is_empty()
    flags[i].size()
  })

  expect size == 99_000_000
}

test "a second string in the same list is copied if it's indexed, and not with edit_two" {
  (i, j) = each((0, 1), (1, 0))
  var rng = random.new(14), flags = List.filled(2, BitString.filled(100_000_000, false))
  flags[j] = noise(edit rng, 100_000_000)
  expect sim.bytes_allocated(() => {
    flags.edit_two(i, j, (edit bits, edit other) => bits.combine(:and, 0, other))
  }) < 5000

  expect flags[i] == BitString.filled(100_000_000, false)

  // If Stet stops making this copy, README.md no longer needs its warning.
  expect sim.bytes_allocated(() => flags[i].combine(:and, 0, flags[j])) >= flags[j].heap_bytes()
}

test "four billion bits in long runs are combined in little memory, and stay as runs" {
  var first = BitString.filled(4_000_000_000, false), second = BitString.filled(4_000_000_000, true)
  for start in 0..4_000_000_000 by 4_000_000 {
    first.set_range(start, start + 500_000, true)
    second.set_range(start + 400_000, start + 900_000, false)
  }

  var both = BitString.new()
  expect sim.bytes_allocated(() => { both = first.combined(:and, second) }) < 10_000_000
  expect both.count_ones() == 400_000_000 and both.heap_bytes() <= first.heap_bytes()
}

test "a short string is made and edited without allocating" {
  var ones = 0
  expect sim.bytes_allocated(() => {
    var bits = BitString.of_words([0x9e37_79b9_7f4a_7c15, 7], 100)
    bits.splice(3, 70, BitString.filled(300, true))
    bits.set_range(10, 20, false)
    bits.append(bits.slice(0, 50))
    ones = bits.count_ones()
  }) == 0

  expect ones == 292 + 39
}

test "a short string is combined without allocating" {
  var ones = 0
  expect sim.bytes_allocated(() => {
    var bits = BitString.filled(400, true).combined(:or, BitString.filled(400, false))
    bits.combine(:xor, 30, BitString.filled(100, true))
    ones = bits.count_ones()
  }) == 0

  expect ones == 300
}
