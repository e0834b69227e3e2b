part of group

// The upper end of a merge has every sum after `without`, and every stepped sum after `within`.
spec fn is_merged(sums: [Int], step: Int, without: Int, within: Int, upper: [Int]) -> Bool {
  -1 <= without < sums.size
    and -1 <= within < sums.size
    and upper.size == 2 * sums.size - 2 - without - within
    and is_permutation(upper, sums[without + 1..] + raised(sums[within + 1..], step))
    and is_rising(upper)
    and every sum in upper {
      (without < 0 or sums[without] <= sum) and (within < 0 or sums[within] + step <= sum)
    }
}

proof fn merges_one(sums: [Int], step: Int, without: Int, within: Int, upper: [Int]) {
  require is_rising(sums), is_merged(sums, step, without, within, upper), without >= 0, within >= 0
  claim if sums[without] >= sums[within] + step {
    is_merged(sums, step, without - 1, within, [sums[without]] + upper)
  }

  claim if sums[without] < sums[within] + step {
    is_merged(sums, step, without, within - 1, [sums[within] + step] + upper)
  }

  prove sums[without..] == [sums[without]] + sums[without + 1..]
}

spec fn mirrored(sums: [Int], whole: Int) -> [Int] { sums.reversed().map(sum => whole - sum) }

// The mirror image of a merge's upper half is its lower half.
proof fn mirror_completes(
  sums: [Int],
  whole: Int,
  step: Int,
  without: Int,
  within: Int,
  upper: [Int],
) {
  spec merged = mirrored(upper, whole + step) + upper

  require is_rising(sums), is_symmetric(sums, whole), upper.size == sums.size, sums.size > 0
  require is_merged(sums, step, without, within, upper)

  claim is_permutation(merged, sums + raised(sums, step))
  claim is_rising(merged) and is_symmetric(merged, whole + step)

  spec taken = sums[without + 1..] + raised(sums[within + 1..], step)
  spec left = sums[..without + 1] + raised(sums[..within + 1], step)
  prove mirrored(taken, whole + step) == left
  prove is_permutation(upper.reversed(), taken.reversed())
  permutation_map(upper.reversed(), taken.reversed(), sum => whole + step - sum)
  prove is_permutation(mirrored(upper, whole + step), left)
  prove sums == sums[..without + 1] + sums[without + 1..]
  prove raised(sums, step) == raised(sums[..within + 1], step) + raised(sums[within + 1..], step)
  prove is_permutation(left + taken, sums + raised(sums, step))
  prove left.has(mirrored(upper, whole + step)[upper.size - 1])
}

proof fn one_more_step(sums: [Int], steps: [Int], done: Int) {
  require 0 <= done < steps.size, is_permutation(sums, all_totals(steps[..done]))
  claim is_permutation(sums + raised(sums, steps[done]), all_totals(steps[..done + 1]))
}

// A set of a group's invoices is in the entry that has this total and these invoices in common.
spec fn belongs(amounts: [Int], local: u16, total: Int, common: u16) -> Bool {
  all_totals(amounts).get(local) == total and common & local == common
}

spec fn local_part(set: Selection, first: Int, size: Int) -> u16 {
  if not (0 <= first < max_invoices and 0 <= size <= max_group_size) { return 0 }
  u16.wrap((set >> first) & ((u64(1) <<% size) -% 1))
}

proof fn local_bits(set: Selection, first: Int, size: Int) {
  spec local = u64(local_part(set, first, size))

  require 0 <= first <= max_invoices - max_group_size, 0 <= size <= max_group_size

  claim local < 1 << size and is_within(local <<% first, set)
  claim every bit in 0..max_invoices { has(local, bit) == (bit < size and has(set, first + bit)) }
  claim every position in 0..max_invoices {
    has(local <<% first, position) == (first <= position < first + size and has(set, position))
  }
}

spec fn index_of_part(group: Group, set: Selection) -> Int {
  local = local_part(set, group.first_position, group.amounts.size)
  place = group.sets.find_where(other => other == local) else 0
  (group.starts.find_where(start => start > place) else 0) - 1
}

proof fn is_listed(group: Group, set: Selection) {
  spec index = index_of_part(group, set)
  claim 0 <= index < group.totals.size and group.totals[index] == group.share_of(set)
  claim group.sets_at(index).has(group.part_of(set)) and is_within(group.common_at(index), set)

  local = local_part(set, group.first_position, group.amounts.size)
  local_bits(set, group.first_position, group.amounts.size)
  prove group.sets.has(local)
  place = group.sets.find_where(other => other == local) else 0
  prove belongs(group.amounts, local, group.totals[index], group.commons[index])
  subsets.total_is_listed(group.amounts, u64(local))
  prove group.sets_at(index)[place - group.starts[index]] == group.part_of(set)
}

proof fn part_has_its_own(group: Group, set: Selection) {
  spec first = group.first_position
  claim every position in 0..max_invoices {
    has(group.part_of(set), position)
      == (first <= position < first + group.amounts.size and has(set, position))
  }

  local_bits(set, first, group.amounts.size)
}

proof fn shares_add_up(group: Group, amounts: [Int], set: Selection) {
  spec start = group.first_position
  spec end = start + group.amounts.size

  require end <= amounts.size, group.amounts == amounts[start..end]

  claim group.share_of(set) == total_between(amounts, set, start, end)

  local_bits(set, start, end - start)
}

proof fn keys_add_up(amounts: [Int], steps: [Int]) {
  require steps.size == amounts.size
  require every i, amount in amounts { steps[i] == amount * (1 << max_group_size) + (1 << i) }
  claim every local, total in all_totals(amounts) {
    all_totals(steps)[local] == total * (1 << max_group_size) + local
  }

  if amounts.size > 0 {
    keys_add_up(amounts[..amounts.size - 1], steps[..steps.size - 1])
  }
}

// Each key has a set and its total, and each set has a key.
proof fn keys_are_sets(amounts: [Int], steps: [Int], keys: [Int]) {
  require steps.size == amounts.size,
    amounts.size <= max_group_size,
    is_permutation(keys, all_totals(steps))
  require every i, amount in amounts { steps[i] == amount * (1 << max_group_size) + (1 << i) }
  claim every key in keys {
    all_totals(amounts).get(u16.wrap(key)) == key >> max_group_size
  }

  claim every local in 0..1 << amounts.size {
    any key in keys { u16.wrap(key) == local }
  }

  keys_add_up(amounts, steps)
}
