// One of the four small tables: every total that a group of invoices can make, in rising order.
part proofs/group

import ./money { Cents }
import ./subsets {
  all_totals, has, is_rising, is_symmetric, is_within, raised, total_between, total_of,
}

pub const max_invoices = 64  // A set is one 64-bit word.
pub const max_group_size = max_invoices / 4

pub const max_group_total = max_group_size * money.max_cents

// A set of invoices. Bit i stands for the invoice at position i in the whole list.
pub type Selection = u64

pub const everything = ~u64(0)

// Returns the positions of a set's invoices, in rising order.
pub fn positions(set: Selection) -> List<Size> {
  claim every position in result { position < max_invoices and has(set, position) }
  claim every position in 0..max_invoices {
    if has(set, position) { result.has(position) }
  }

  claim every i in 0..result.size {
    every j in 0..i { result[j] < result[i] }
  }

  var found = List<Size>()
  for position in 0..max_invoices {
    if (set >> position) & 1 == 1 { found.push(position) }
  }

  found
}

// Stands for all of the sets that have one total. The search handles them as one, so equal totals
// make it faster, and it can still count them and say what they share.
pub data Bucket {
  total: Int,
  count: u64,
  common: Selection,  // the invoices that are in every one of the sets
}

// Each list has an item for each total, apart from `sets`. A u16 is a set of this group's invoices.
pub type Group {
  pub readonly totals: List<Int>,
  first_position: Int where 0 <= it <= max_invoices - max_group_size,
  commons: List<u16>,
  starts: List<u32>,  // where each total's sets begin, and lastly where they all end
  sets: List<u16>,    // sorted by total
  amounts: ProofOnly<List<Int>>,
} where is_in_order(totals)
  claim @amounts.size <= max_group_size and @sets.size == 1 << @amounts.size
  claim every local in 0..@sets.size { @sets.has(u16(local)) }
  claim @totals.size <= @commons.size and @totals.size < @starts.size and @totals.size <= @sets.size
  claim @starts[0] == 0 and @starts[@totals.size] == @sets.size
  claim every index in 0..@totals.size { @starts[index] < @starts[index + 1] <= @sets.size }
  claim every index, total in @totals {
    every place in Int(@starts[index])..Int(@starts[index + 1]) {
      belongs(@amounts, @sets[place], total, @commons[index])
    }
  }

// The streams rely on a table's totals rising, with the same gaps from either end.
fn is_in_order(totals: [Int]) -> Bool {
  claim if result {
    totals.size > 0
      and is_rising(totals)
      and is_symmetric(totals, totals[0] + totals[totals.size - 1])
  }

  claim if result {
    every total in totals { -max_group_total <= total <= max_group_total }
  }

  (some(lowest), some(highest)) = (totals.first(), totals.last()) else return false
  if lowest < -max_group_total or highest > max_group_total or not totals.is_sorted() {
    return false
  }

  every at, total in totals { total + totals[totals.size - 1 - at] == lowest + highest }
}

// The invoices that a set has from this group, as a set of the whole list.
pub spec fn Group.part_of(self, set: Selection) -> Selection {
  opaque
  @placed(local_part(set, @first_position, @amounts.size))
}

// What those invoices come to.
pub spec fn Group.share_of(self, set: Selection) -> Int {
  opaque
  total_of(@amounts, u64(local_part(set, @first_position, @amounts.size)))
}

pub spec fn Group.sets_at(self, index: Int) -> [Selection] {
  opaque
  if not 0 <= index < @totals.size { return [] }
  @sets[@starts[index]..@starts[index + 1]].map(local => @placed(local))
}

pub spec fn Group.common_at(self, index: Int) -> Selection {
  opaque
  @placed(@commons.get(index) else 0)
}

// No set is missing from the table: its part is at an index that has the right total.
pub spec fn Group.index_of(self, set: Selection) -> Int {
  opaque

  claim 0 <= result < @totals.size and @totals[result] == @share_of(set) by { is_listed(self, set) }
  claim @sets_at(result).has(@part_of(set)) and is_within(@common_at(result), set) by {
    is_listed(self, set)
  }

  index_of_part(self, set)
}

spec fn Group.placed(self, local: u16) -> Selection { u64(local) <<% @first_position }

// Builds the table for the invoices from position `start` up to `end`. It includes the empty set.
pub fn Group.new(amounts: [Cents], start: Size, end: Size) -> Group {
  require start <= end <= amounts.size <= max_invoices, end - start <= max_group_size
  claim every set: Selection {
    result.share_of(set) == total_between(amounts, set, start, end)
  }

  claim every set: Selection {
    every position in 0..max_invoices {
      has(result.part_of(set), position) == (start <= position < end and has(set, position))
    }
  }

  // A key has a set's total in its high bits and the set in its low ones, so both add up at once.
  steps = List.filled_by(end - start, i => amounts[start + i] * (1 << max_group_size) + (1 << i))
  var keys = sorted_sums(steps)
  sets = keys.map(key => u16.wrap(key))

  spec own: [Int] = amounts[start..end]
  spec sorted: [Int] = keys
  prove values(steps) == steps and values(keys) == keys
  proof keys_are_sets(own, steps, sorted)

  // The totals take the keys' place.
  var commons = List.filled(keys.size, ~u16(0)), starts = List.filled(keys.size + 1, u32(0))
  var last: Size = 0, last_total = keys[0] >> max_group_size
  for i in 0..keys.size {
    invariant last <= max(i - 1, 0) and starts[0] == 0 and starts[last + 1] == i
    invariant if i == 0 {
      last_total == sorted[0] >> max_group_size
    } else {
      last_total == keys[last]
    }

    invariant every later in i..sorted.size { keys[later] == sorted[later] }
    invariant every index in 0..last + 1 { i == 0 or starts[index] < starts[index + 1] <= i }
    invariant every index in 0..last + 1 {
      every place in Int(starts[index])..Int(starts[index + 1]) {
        belongs(own, sets[place], keys[index], commons[index])
      }
    }

    total = keys[i] >> max_group_size
    last += Int(total != last_total)
    last_total = total
    keys[last] = total
    commons[last] &= sets[i]
    starts[last + 1] = u32(i + 1)
  }

  keys.truncate(last + 1)
  group = Group {
    totals: keys,
    first_position: start,
    commons,
    starts,
    sets,
    amounts: proof_only(own),
  }

  prove every set: Selection {
    group.share_of(set) == total_between(amounts, set, start, end)
  } by {
    shares_add_up(group, amounts, set)
  }

  prove every set: Selection {
    every position in 0..max_invoices {
      has(group.part_of(set), position) == (start <= position < end and has(set, position))
    }
  } by {
    part_has_its_own(group, set)
  }

  group
}

// Lets a claim read either kind of sum as an Int.
pub trait Whole { value(self) -> Int }

pub Int is Whole {
  fn value(self) -> Int { self }
}

pub i32 is Whole {
  fn value(self) -> Int { self }
}

pub spec fn values<T: Whole>(sums: [T]) -> [Int] { sums.map(sum => sum.value()) }

// Returns the sum of every subset of the steps, in rising order.
pub fn sorted_sums<T: Whole + Addable + Ordered + Plain>(steps: [T]) -> List<T> {
  claim is_permutation(values(result), all_totals(values(steps))) and is_rising(values(result))
  claim result.size == 1 << steps.size

  zero = steps[..0].sum()
  var sums = List.filled(1 << steps.size, zero), whole = zero
  spec var so_far: [Int] = [0]
  for done, step in steps {
    invariant every i, sum in so_far { sums[i].value() == sum }
    invariant is_permutation(so_far, all_totals(values(steps)[..done]))

    // That's why half of a merge is enough.
    invariant is_rising(so_far) and is_symmetric(so_far, whole.value())

    // Merges the sums so far with those that also have this step, but only their upper half.
    size = 1 << done
    var without = size - 1, within = size - 1
    spec var upper: [Int] = []
    for at in reverse size..2 * size {
      // What's been written is the top of the merge.
      invariant is_merged(so_far, step.value(), without, within, upper)
        and upper.size == 2 * size - at
      invariant every i in at..2 * size { sums[i].value() == upper[i - at] }

      proof merges_one(so_far, step.value(), without, within, upper)
      (plain, stepped) = (sums[without], sums[within] + step)
      sums[at] = max(plain, stepped)
      without -= Int(plain >= stepped)
      within -= Int(plain < stepped)
      spec upper = [sums[at].value()] + upper
    }

    // Each sum in the lower half is what one in the upper half leaves out.
    proof mirror_completes(so_far, whole.value(), step.value(), without, within, upper)
    proof one_more_step(so_far, values(steps), done)
    whole += step
    spec so_far = mirrored(upper, whole.value()) + upper
    for at in 0..size { sums[at] = whole - sums[2 * size - 1 - at] }
  }

  prove values(sums) == so_far
  sums
}

// Returns the table with an entry for each set, so that a total may be there several times. If it
// will be read from its end, sets that tie are put the other way round, to come out in their order.
pub fn Group.unmerged(self, is_read_backward: Bool) -> Group {
  claim every set: Selection {
    result.share_of(set) == @share_of(set) and result.part_of(set) == @part_of(set)
  }

  claim every set: Selection {
    result.common_at(result.index_of(set)) == result.part_of(set)
  }

  var totals = List<Int>(), sets = copy @sets
  for index, total in @totals {
    invariant totals.size == @starts[index]
      and sets.size == @sets.size
      and is_permutation(sets, @sets)
    invariant every place in totals.size..sets.size { sets[place] == @sets[place] }
    invariant every place, listed in totals { belongs(@amounts, sets[place], listed, sets[place]) }

    totals.grow_by(@count(index), total)
    if is_read_backward { sets[@starts[index]..@starts[index + 1]].reverse() }
  }

  starts = List.filled_by(sets.size + 1, at => u32(at))
  Group { totals, first_position: @first_position, commons: sets, starts, sets, amounts: @amounts }
}

pub fn Group.set_count(self) -> Size { @sets.size }

pub fn Group.lowest(self) -> Int {
  claim every set: Selection { result <= @share_of(set) } by {
    prove result <= @totals[@index_of(set)]
  }

  @totals[0]
}

pub fn Group.highest(self) -> Int {
  claim every set: Selection { @share_of(set) <= result } by {
    prove @totals[@index_of(set)] <= result
  }

  @totals[@totals.size - 1]
}

// Returns how many sets have the total at this index.
pub inline fn Group.count(self, index: Size) -> Size {
  claim if index < @totals.size { result == @sets_at(index).size }

  Int(@starts[index + 1]) - @starts[index]
}

// Returns one of the sets that have the total at this index.
pub inline fn Group.set(self, index: Size, number: Size) -> Selection {
  claim if number < @sets_at(index).size { result == @sets_at(index)[number] }

  u64(@sets[Int(@starts[index]) + number]) << @first_position
}

// Returns the invoices that are in every set that has the total at this index.
pub inline fn Group.common(self, index: Size) -> Selection {
  claim result == @common_at(index)

  u64(@commons[index]) << @first_position
}
