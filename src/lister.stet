// What the two ways of listing, a Listing and a Join, have in common.
import ./group { Selection, everything }
import ./halves { Halves }
import ./search { Progress }
import ./subsets { is_within }

// Gives the matching sets in the order that they're printed in.
pub trait Lister {
  spec is_match(self, set: Selection) -> Bool
  spec given_sets(self) -> [Selection]

  count(self) -> Size
    claim result == @given_sets().size

  // No matching set is left out.
  is_finished(self) -> Bool
    claim every set: Selection {
      if result and @is_match(set) { @given_sets().has(set) }
    }

  // Adds the next sets to a list, until it's of this size. It never takes long, so it may stop
  // short.
  add_sets(edit self, edit sets: List<Selection>, size: Size)
    claim every set: Selection { @is_match(set) == (old self).is_match(set) }
    claim (old sets).is_prefix_of(sets)
      and @given_sets() == (old self).given_sets() + sets[(old sets).size..]

  // Where a search should take over, to count the sets that it hasn't given.
  progress(self) -> Progress
}

// A call of `add_sets` goes through no more bands than this, so that the clock can be read.
pub const bands_per_call = 32

// A lister's record of the sets that it has given.
pub type Given {
  pub readonly count: Size = 0,
  pub readonly count_below: Size = 0,  // how many came before the lister's current left total
  pub readonly common: Selection = everything,  // the invoices that are in all of them
  pub readonly sets: ProofOnly<List<Selection>> = proof_only([]),
}
  claim @count == @sets.size and every set in @sets { is_within(@common, set) }

// What has been given since `before` is what the list has gained.
pub spec fn Given.follows(
  self,
  before: Given,
  list_before: [Selection],
  list: [Selection],
) -> Bool {
  list_before.is_prefix_of(list) and @sets == before.sets + list[list_before.size..]
}

pub fn Given.new() -> Given { Given {} }

// Adds a set to the list, and to the record.
pub inline fn Given.add(edit self, edit list: List<Selection>, set: Selection) {
  list.push(set)
  @count += 1
  @common &= set
  @sets = proof_only(@sets + [set])
}

// Notes that the lister has moved on to a left total above those of all the sets so far.
pub inline fn Given.move_on(edit self) { @count_below = @count }

// A search has to take over at the lister's current left total, unless the lister has finished.
pub fn Given.progress(self, halves: Halves, left_total: Int, is_finished: Bool) -> Progress {
  if is_finished {
    Progress { left_total: halves.rising.highest() + 1, count: u64(@count), common: @common }
  } else {
    Progress { left_total, count: u64(@count_below), common: @common }
  }
}
