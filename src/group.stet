// One of the four small tables: every total that a group of invoices can make, in rising order.
part proofs/group

import ./money { Cents }
import ./subsets { all_totals, has, is_rising, is_symmetric, raised }

pub const max_invoices = 64
pub const max_group_size = max_invoices / 4

// A set of invoices. Bit i stands for the invoice at position i in the whole list.
pub type Selection = u64

pub const everything = ~u64(0)

// Returns the positions of a set's invoices, in rising order.
pub fn positions(set: Selection) -> List<Size> {
  claim every position in result { position < max_invoices and has(set, position) }
  claim every position in 0..max_invoices {
    if has(set, position) { result.has(position) }
  }

  claim every i in 0..result.size {
    every j in 0..i { result[j] < result[i] }
  }

  var found = List<Size>()
  for position in 0..max_invoices {
    if (set >> position) & 1 == 1 { found.push(position) }
  }

  found
}

// Stands for all of the sets that have one total. The search handles them as one, so equal totals
// make it faster, and it can still count them and say what they share.
pub data Bucket {
  total: Int,
  count: u64,
  common: Selection,  // the invoices that are in every one of the sets
}

// Each list has an item for each total, apart from `sets`. A u16 is a set of this group's invoices.
pub type Group {
  pub readonly totals: List<Int>,
  first_position: Int where 0 <= it <= max_invoices - max_group_size,
  commons: List<u16>,
  starts: List<u32>,  // where each total's sets begin, and lastly where they all end
  sets: List<u16>,    // sorted by total
}

// Builds the table for the invoices from position `start` up to `end`. It includes the empty set.
pub fn Group.new(amounts: [Cents], start: Size, end: Size) -> Group {
  require start <= end <= amounts.size <= max_invoices, end - start <= max_group_size

  // A key has a set's total in its high bits and the set in its low ones, so both add up at once.
  steps = List.filled_by(end - start, i => amounts[start + i] * (1 << max_group_size) + (1 << i))
  var keys = sorted_sums(steps)
  sets = keys.map(key => u16.wrap(key))

  // The totals take the keys' place.
  var commons = List.filled(keys.size, ~u16(0)), starts = List.filled(keys.size + 1, u32(0))
  var last: Size = 0, last_total = keys[0] >> max_group_size
  for i in 0..keys.size {
    total = keys[i] >> max_group_size
    last += Int(total != last_total)
    last_total = total
    keys[last] = total
    commons[last] &= sets[i]
    starts[last + 1] = u32(i + 1)
  }

  keys.truncate(last + 1)
  Group { totals: keys, first_position: start, commons, starts, sets }
}

// Lets a claim read either kind of sum as an Int.
pub trait Whole { value(self) -> Int }

pub Int is Whole {
  fn value(self) -> Int { self }
}

pub i32 is Whole {
  fn value(self) -> Int { self }
}

pub spec fn values<T: Whole>(sums: [T]) -> [Int] { sums.map(sum => sum.value()) }

// Returns the sum of every subset of the steps, in rising order.
pub fn sorted_sums<T: Whole + Addable + Ordered + Plain>(steps: [T]) -> List<T> {
  claim is_permutation(values(result), all_totals(values(steps))) and is_rising(values(result))
  claim result.size == 1 << steps.size

  zero = steps[..0].sum()
  var sums = List.filled(1 << steps.size, zero), whole = zero
  spec var so_far: [Int] = [0]
  for done, step in steps {
    invariant sums.size == 1 << steps.size and so_far.size == 1 << done and so_far.size <= sums.size
    invariant every i, sum in so_far { sums[i].value() == sum }
    invariant is_permutation(so_far, all_totals(values(steps)[..done]))
    invariant is_rising(so_far) and is_symmetric(so_far, whole.value())

    // Merges the sums so far with those that also have this step, but only their upper half.
    size = 1 << done
    var without = size - 1, within = size - 1
    spec var upper: [Int] = []
    for at in reverse size..2 * size {
      invariant is_merged(so_far, step.value(), without, within, upper)
        and upper.size == 2 * size - at
      invariant every i, sum in so_far { sums[i].value() == sum }
      invariant every i in at..2 * size { sums[i].value() == upper[i - at] }

      proof merges_one(so_far, step.value(), without, within, upper)
      (plain, stepped) = (sums[without], sums[within] + step)
      sums[at] = max(plain, stepped)
      without -= Int(plain >= stepped)
      within -= Int(plain < stepped)
      spec upper = [sums[at].value()] + upper
    }

    // Each sum in the lower half is what one in the upper half leaves out.
    proof mirror_completes(so_far, whole.value(), step.value(), without, within, upper)
    proof one_more_step(so_far, values(steps), done)
    whole += step
    spec so_far = mirrored(upper, whole.value()) + upper
    for at in 0..size {
      invariant every i in 0..2 * size { at <= i < size or sums[i].value() == so_far[i] }

      sums[at] = whole - sums[2 * size - 1 - at]
    }
  }

  prove values(sums) == so_far
  sums
}

// Returns the table with an entry for each set, so that a total may be there several times. If it
// will be read from its end, sets that tie are put the other way round, to come out in their order.
pub fn Group.unmerged(self, is_read_backward: Bool) -> Group {
  var totals = List<Int>(), sets = copy @sets
  for index, total in @totals {
    totals.grow_by(@count(index), total)
    if is_read_backward { sets[@starts[index]..@starts[index + 1]].reverse() }
  }

  starts = List.filled_by(sets.size + 1, at => u32(at))
  Group { totals, first_position: @first_position, commons: sets, starts, sets }
}

pub fn Group.set_count(self) -> Size { @sets.size }

pub fn Group.lowest(self) -> Int { @totals[0] }

pub fn Group.highest(self) -> Int { @totals[@totals.size - 1] }

// Returns how many sets have the total at this index.
pub inline fn Group.count(self, index: Size) -> Size { Int(@starts[index + 1]) - @starts[index] }

// Returns one of the sets that have the total at this index.
pub inline fn Group.set(self, index: Size, number: Size) -> Selection {
  u64(@sets[Int(@starts[index]) + number]) << @first_position
}

// Returns the invoices that are in every set that has the total at this index.
pub inline fn Group.common(self, index: Size) -> Selection {
  u64(@commons[index]) << @first_position
}
