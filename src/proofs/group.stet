part of group

// The upper end of a merge has every sum after `without`, and every stepped sum after `within`.
spec fn is_merged(sums: [Int], step: Int, without: Int, within: Int, upper: [Int]) -> Bool {
  -1 <= without < sums.size
    and -1 <= within < sums.size
    and upper.size == 2 * sums.size - 2 - without - within
    and is_permutation(upper, sums[without + 1..] + raised(sums[within + 1..], step))
    and is_rising(upper)
    and every sum in upper {
      (without < 0 or sums[without] <= sum) and (within < 0 or sums[within] + step <= sum)
    }
}

proof fn merges_one(sums: [Int], step: Int, without: Int, within: Int, upper: [Int]) {
  require is_rising(sums), is_merged(sums, step, without, within, upper), without >= 0, within >= 0
  claim if sums[without] >= sums[within] + step {
    is_merged(sums, step, without - 1, within, [sums[without]] + upper)
  }

  claim if sums[without] < sums[within] + step {
    is_merged(sums, step, without, within - 1, [sums[within] + step] + upper)
  }

  prove sums[without..] == [sums[without]] + sums[without + 1..]
  prove raised(sums[within..], step) == [sums[within] + step] + raised(sums[within + 1..], step)
}

spec fn mirrored(sums: [Int], whole: Int) -> [Int] { sums.reversed().map(sum => whole - sum) }

// The mirror image of a merge's upper half is its lower half.
proof fn mirror_completes(
  sums: [Int],
  whole: Int,
  step: Int,
  without: Int,
  within: Int,
  upper: [Int],
) {
  spec merged = mirrored(upper, whole + step) + upper

  require is_rising(sums), is_symmetric(sums, whole), upper.size == sums.size, sums.size > 0
  require is_merged(sums, step, without, within, upper)

  claim is_permutation(merged, sums + raised(sums, step))
  claim is_rising(merged) and is_symmetric(merged, whole + step)

  spec taken = sums[without + 1..] + raised(sums[within + 1..], step)
  spec left = sums[..without + 1] + raised(sums[..within + 1], step)
  prove mirrored(taken, whole + step) == left
  prove is_permutation(upper.reversed(), taken.reversed())
  permutation_map(upper.reversed(), taken.reversed(), sum => whole + step - sum)
  prove is_permutation(mirrored(upper, whole + step), left)
  prove sums == sums[..without + 1] + sums[without + 1..]
  prove raised(sums, step) == raised(sums[..within + 1], step) + raised(sums[within + 1..], step)
  prove is_permutation(left + taken, sums + raised(sums, step))
  prove every sum in left { sum <= upper[0] }
  prove left.has(mirrored(upper, whole + step)[upper.size - 1])
}

proof fn one_more_step(sums: [Int], steps: [Int], done: Int) {
  require 0 <= done < steps.size, is_permutation(sums, all_totals(steps[..done]))
  claim is_permutation(sums + raised(sums, steps[done]), all_totals(steps[..done + 1]))

  permutation_map(sums, all_totals(steps[..done]), total => total + steps[done])
}
