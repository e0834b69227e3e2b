// Keeps the counts of a tally's last few totals, to add up each run that's as wide as the fee.

// A stretch has at most 2^31 left sets, so its counts and their sum fit.
pub type Ring { recent: List<u32>, oldest: Size = 0, sum: u32 = 0 }
  claim @oldest < @recent.size and @sum == @recent.sum()

pub fn Ring.of_zeros(size: Size) -> Ring {
  require size > 0
  claim result.counts().size == size and every count in result.counts() { count == 0 }

  Ring { recent: List.filled(size, u32(0)) }
}

// The oldest is first.
pub spec fn Ring.counts(self) -> [Int] { ints(@recent[@oldest..] + @recent[..@oldest]) }

// Replaces each count with the sum of the run that ends there.
pub fn Ring.slide_over(edit self, edit counts: [u32]) {
  spec all = (old self).counts() + ints(old counts)
  claim @counts() == all[counts.size..]
  claim every at, count in counts { count == all[at + 1..at + 1 + @counts().size].sum() }

  var done: Size = 0, sum = @sum
  while done < counts.size {
    invariant done <= counts.size and @oldest < @recent.size and @recent.size == old @recent.size
    invariant has_slid(all, @recent, @oldest, counts, done)
      and sum == all[done..done + @recent.size].sum()

    size = min(counts.size - done, @recent.size - @oldest)
    edit recent = @recent[@oldest..@oldest + size]
    for at, edit count in counts[done..done + size] {
      invariant has_slid(all, @recent, @oldest + at, counts, done + at)
        and sum == all[done + at..done + at + @recent.size].sum()

      sum = sum - replace(edit recent[at], count) + count
      count = sum
    }

    done += size
    @oldest = if @oldest + size == @recent.size { 0 } else { @oldest + size }
  }

  @sum = sum
}

pub spec fn ints(counts: [u32]) -> [Int] { counts.map(count => Int(count)) }

// The ring has moved on over this many counts, and each of those is now a sum.
spec fn has_slid(all: [Int], ring: [u32], oldest: Int, counts: [u32], done: Int) -> Bool {
  all.size == ring.size + counts.size
    and 0 <= oldest <= ring.size
    and 0 <= done <= counts.size
    and (every at, count in ring {
      count == all[done + at - oldest + if at < oldest { ring.size } else { 0 }]
    })
    and every at, count in counts {
      count == if at < done { all[at + 1..at + 1 + ring.size].sum() } else { all[at + ring.size] }
    }
}
