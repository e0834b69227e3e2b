// Lists the sets for a payment with no fee, in the same order as a Listing, in half of the time.
//
// With no fee, a left cell only matches right cells that are just as far into their band. So the
// two streams take their bands in step, and the right one's cells go in a hash table. Only the left
// cells that find something there have to be sorted.
import sorted/numbers
import ./group { Selection, everything }
import ./halves { Halves }
import ./listing { Lister, bands_per_call }
import ./payment { Payment }
import ./search { Progress }
import ./stream { offset_of }

const slot_bits = 13
const slot_count = 1 << slot_bits

// A join visits sets one by one, so a Listing is quicker if many of them have equal totals.
const max_sets_per_cell = 4

// One more than a position in the right band, or 0 at the end of a chain.
type Link = u32

pub type Join {
  total: Int,
  halves: Halves,  // unmerged
  band_start: Int,
  band_width: Int = 1,
  heads: List<Link>,           // the first right cell in each slot
  links: List<Link> = [],      // the one that comes after each right cell in its slot
  candidates: List<Int> = [],  // the left cells whose slots aren't empty, in order

  // The next cells to pair up. The link is 0 if that candidate hasn't been started.
  candidate_index: Size = 0,
  link: Link = 0,

  listed: Size = 0,  // how many sets have been listed
  count_before_band: Size = 0,
  common: Selection = everything,
}

pub fn suits(halves: Halves, payment: Payment) -> Bool {
  payment.max_fee == 0
    and max(halves.rising.sets_per_cell(), halves.falling.sets_per_cell()) <= max_sets_per_cell
}

pub fn Join.new(halves: Halves, total: Int) -> Join {
  var rising = halves.rising.unmerged(), falling = halves.falling.unmerged()
  band_start = max(rising.lowest(), total - falling.highest())
  rising.reset_heap(band_start)
  falling.reset_heap(band_start - total)
  heads = List.filled(slot_count, Link(0))
  Join { total, halves: Halves { rising, falling, amounts: halves.amounts }, band_start, heads }
}

pub Join is Lister {
  fn count(self) -> Size { @listed }

  fn is_finished(self) -> Bool {
    @candidate_index == @candidates.size
      and (@halves.rising.is_heap_empty() or @halves.falling.is_heap_empty())
  }

  fn add_sets(edit self, edit sets: List<Selection>, size: Size) {
    for _ in 0..bands_per_call {
      if sets.size >= size or @is_finished() { return }
      if @candidate_index == @candidates.size { @load_bands() }

      start = sets.size
      @pair_up(edit sets, size)
      @listed += sets.size - start
      for set in sets[start..] { @common &= set }
    }
  }

  fn progress(self) -> Progress {
    if @is_finished() {
      Progress { left_total: @halves.rising.highest() + 1, count: u64(@listed), common: @common }
    } else {
      Progress { left_total: @band_start, count: u64(@count_before_band), common: @common }
    }
  }
}

fn Join.load_bands(edit self) {
  edit rising = @halves.rising
  edit falling = @halves.falling
  start = min(rising.next_key(), falling.next_key() + @total)
  while not (rising.fill_band(start, @band_width)
      and falling.fill_band(start - @total, @band_width)) {
    @band_width = stream.narrower(@band_width)
    rising.reset_heap(start)
    falling.reset_heap(start - @total)
  }

  @band_start = start
  @band_width = stream.next_width(@band_width, max(rising.band.size, falling.band.size))
  @count_before_band = @listed
  @candidate_index = 0

  // Going backward leaves each chain in the band's order.
  edit heads = @heads[..slot_count]
  heads.fill(0)
  @links.grow_to(falling.band.size, 0)
  for at, right in reverse falling.band {
    @links[at] = replace(edit heads[slot_of(right)], Link(at + 1))
  }

  @candidates.grow_to(rising.band.size, 0)
  var kept: Size = 0
  for left in rising.band {
    @candidates[kept] = left
    kept += Int(heads[slot_of(left)] != 0)
  }

  @candidates.truncate(kept)
  numbers.sort_ints(edit @candidates)
}

// In a narrow band, no two offsets share a slot.
inline fn slot_of(packed: Int) -> Size {
  offset = offset_of(packed)
  (offset + (offset >> slot_bits) * 10_007) & (slot_count - 1)
}

// Stops when the list is full, or at the end of the band.
fn Join.pair_up(edit self, edit sets: List<Selection>, size: Size) {
  var link = @link
  for index in @candidate_index..@candidates.size {
    left = @candidates[index]
    left_set = @halves.rising.only_set(left)
    if link == 0 { link = @heads[slot_of(left)] }
    while link != 0 {
      if sets.size == size {
        (@candidate_index, @link) = (index, link)
        return
      }

      right = @halves.falling.band[link - 1]
      if offset_of(right) == offset_of(left) {
        sets.push(left_set | @halves.falling.only_set(right))
      }

      link = @links[link - 1]
    }
  }

  (@candidate_index, @link) = (@candidates.size, 0)
}
