// Lists the sets for a payment with no fee, in the same order as a Listing, in half of the time.
//
// With no fee, a left cell only matches right cells that are just as far into their band. So the
// two streams take their bands in step, and the right one's cells go in a hash table. Only the left
// cells that find something there have to be sorted.
part proofs/join

import sorted/numbers
import ./group { Selection }
import ./halves { Halves }
import ./lister { Given, Lister, bands_per_call }
import ./payment { Payment }
import ./search { Progress }
import ./stream { offset_of }
import ./subsets { is_among, total_of }

const slot_bits = 13
const slot_count = 1 << slot_bits

// In a narrow band, no two offsets share a slot. A wider band wraps around the table, and each lap
// is shifted by this much more. It's odd, so that offsets a whole number of laps apart are spread
// over every slot, and a prime, so that it has no factor in common with round amounts.
const lap_shift = 10_007

// A join visits sets one by one, so a Listing is quicker if many of them have equal totals.
const max_sets_per_cell = 4

// Thousands of tied cells can share a slot with thousands that don't match them, so pairing stops
// for a while after this many misses.
const max_misses = 1 << 18

// One more than a position in the right band, or 0 at the end of a chain.
type Link = u32

pub type Join {
  pub readonly total: Int,
  pub readonly halves: Halves,  // unmerged
  band_start: Int,
  band_width: Int = 1,
  heads: List<Link>,           // the first right cell in each slot
  links: List<Link> = [],      // the one that comes after each right cell in its slot
  candidates: List<Int> = [],  // the left cells whose slots aren't empty, in order

  // The next cells to pair up. The link is 0 if that candidate hasn't been started.
  candidate_index: Size = 0,
  link: Link = 0,

  given: Given = Given.new(),
}
  // Every matching set has been given, or is still to come.
  claim every set: Selection {
    if @matches(set) {
      @given.sets.has(set) or @is_still_to_come(set, @candidate_index, @link)
    }
  }

  claim every set: Selection {
    if @matches(set) and @halves.rising.share_of(set) < @band_start { @given.count_below > 0 }
  }
  claim @halves.is_split() and @halves.rising.is_unmerged() and @halves.falling.is_unmerged()
  claim is_chained(@halves.falling.band, @heads, @links, 0)
  claim @candidate_index <= @candidates.size and (@candidate_index < @candidates.size or @link == 0)

spec fn Join.matches(self, set: Selection) -> Bool {
  is_among(@halves.amounts, set) and total_of(@halves.amounts, set) == @total
}

// It's for the same invoices and payment, and what it has given since is what the list has gained.
spec fn Join.follows(self, before: Join, sets_before: [Selection], sets: [Selection]) -> Bool {
  @total == before.total
    and @halves.amounts == before.halves.amounts
    and @given.follows(before.given, sets_before, sets)
}

pub fn suits(halves: Halves, payment: Payment) -> Bool {
  payment.max_fee == 0
    and max(halves.rising.sets_per_cell(), halves.falling.sets_per_cell()) <= max_sets_per_cell
}

pub fn Join.new(halves: Halves, total: Int) -> Join {
  proved require halves.is_split()
  claim result.total == total
    and result.halves.amounts == halves.amounts
    and result.given.sets.is_empty()

  var rising = halves.rising.unmerged(), falling = halves.falling.unmerged()
  band_start = max(rising.lowest(), total - falling.highest())
  rising.reset_heap(band_start)
  falling.reset_heap(band_start - total)
  heads = List.filled(slot_count, Link(0))
  Join { total, halves: Halves { rising, falling, amounts: halves.amounts }, band_start, heads }
}

pub Join is Lister {
  spec fn is_match(self, set: Selection) -> Bool { @matches(set) }

  spec fn given_sets(self) -> [Selection] { @given.sets }

  fn count(self) -> Size { @given.count }

  fn is_finished(self) -> Bool {
    @candidate_index == @candidates.size
      and (@halves.rising.is_heap_empty() or @halves.falling.is_heap_empty())
  }

  fn add_sets(edit self, edit sets: List<Selection>, size: Size) {
    claim @follows(old self, old sets, sets)

    for _ in 0..bands_per_call {
      if sets.size >= size or @is_finished() { return }
      if @candidate_index == @candidates.size { @load_bands() }
      @pair_up(edit sets, size)
    }
  }

  fn progress(self) -> Progress {
    claim every payment: Payment {
      if payment.amount == @total and payment.max_fee == 0 {
        result.is_true_of(@halves.amounts, payment)
      }
    }

    @given.progress(@halves, @band_start, @is_finished())
  }
}

fn Join.load_bands(edit self) {
  proved require @candidate_index == @candidates.size
  claim @halves.amounts == old @halves.amounts

  spec was = self
  edit rising = @halves.rising
  edit falling = @halves.falling
  start = min(rising.next_key(), falling.next_key() + @total)
  while not (rising.fill_band(start, @band_width)
      and falling.fill_band(start - @total, @band_width)) {
    invariant every set: Selection {
      if was.matches(set) and not was.given.sets.has(set) {
        rising.is_in_heap(set) and falling.is_in_heap(set)
      }
    }

    @band_width = stream.narrower(@band_width)
    rising.reset_heap(start)
    falling.reset_heap(start - @total)
  }

  prove every set: Selection {
    if was.matches(set) and not was.given.sets.has(set) {
      rising.share_of(set) >= start
        and ((rising.is_in_heap(set) and falling.is_in_heap(set))
          or (rising.band.has(rising.packed_of(set, start))
            and falling.band.has(falling.packed_of(set, start - @total))))
    }
  }

  @band_start = start
  @band_width = stream.next_width(@band_width, max(rising.band.size, falling.band.size))
  @given.move_on()
  @candidate_index = 0
  @links.grow_to(falling.band.size, 0)
  chain(falling.band, edit @heads, edit @links)
  find_candidates(rising.band, @heads, edit @candidates)
}

// Puts each right cell in the chain for its slot.
inline fn chain(band: [Int], edit all_heads: [Link], edit links: [Link]) {
  claim is_chained(band, all_heads, links, 0)

  // Going backward leaves each chain in the band's order.
  edit heads = all_heads[..slot_count]
  heads.fill(0)
  for at, right in reverse band {
    links[at] = replace(edit heads[slot_of(right)], Link(at + 1))
  }
}

// Lists the left cells whose slots aren't empty, in order.
inline fn find_candidates(band: [Int], all_heads: [Link], edit candidates: List<Int>) {
  claim all_heads.size >= slot_count
  claim every left in band { all_heads[slot_of(left)] == 0 or candidates.has(left) }

  heads = all_heads[..slot_count]
  candidates.grow_to(band.size, 0)
  var kept: Size = 0
  for left in band {
    candidates[kept] = left
    kept += Int(heads[slot_of(left)] != 0)
  }

  candidates.truncate(kept)
  numbers.sort_ints(edit candidates)
}

inline fn slot_of(packed: Int) -> Size {
  offset = offset_of(packed)
  (offset + (offset >> slot_bits) * lap_shift) & (slot_count - 1)
}

// Stops when the list is full, after too many misses, or at the end of the band.
fn Join.pair_up(edit self, edit sets: List<Selection>, size: Size) {
  claim @follows(old self, old sets, sets)

  var link = @link, misses = 0
  for index in @candidate_index..@candidates.size {
    invariant @is_at(index, link) and @follows(old self, old sets, sets)

    left = @candidates[index]
    left_set = @halves.rising.only_set(left)
    if link == 0 { link = @heads[slot_of(left)] }
    while link != 0 {
      invariant if link == 0 { @is_at(index + 1, 0) } else { @is_at(index, link) }
      invariant @follows(old self, old sets, sets)

      if sets.size == size or misses == max_misses {
        (@candidate_index, @link) = (index, link)
        return
      }

      right = @halves.falling.band[link - 1]
      if offset_of(right) == offset_of(left) {
        @given.add(edit sets, left_set | @halves.falling.only_set(right))
      } else {
        misses += 1
      }

      link = @links[link - 1]
    }
  }

  (@candidate_index, @link) = (@candidates.size, 0)
}
