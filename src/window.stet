// The run of right totals that match a search's next left total, and how many sets they stand for.
//
// A large fee can make the run as long as the half's full list. So only its start is stored, and a
// copy of the stream gives the rest again when they're due to leave.
part proofs/window

import ./group { Bucket }
import ./halves { Room, max_window }
import ./stream { Stream }

// Billions of totals can be due to leave at once, so a call stops streaming them again once they
// stand for this many sets.
const sets_per_drop = 4096

pub type Window {
  room: Room = max_window,
  pub readonly stored: Deque<Bucket> = Deque(),
  replay: Stream? = none,  // starts at the first total that wasn't stored
  pub readonly sets: u64 = 0,
  lowest_total: Int? = none,

  // Every total that's in it, stored or not, and the stream as the last of those left it.
  pub readonly buckets: ProofOnly<List<Bucket>> = proof_only([]),
  source: ProofOnly<Stream?> = proof_only(none),
} where lowest_total is none or sets > 0
  claim @stored.size <= @room

  // It counts exactly the sets of the totals in it, even once it has overflowed.
  claim @sets == @buckets.sum(bucket => bucket.count)
  claim is_falling(@buckets) and @lowest_total == @buckets.last()?.total

  // The first of them are stored, and the copy of the stream will give just the rest.
  claim @stored.items().is_prefix_of(@buckets)
  claim if @replay is some(stream) {
    @stored.size < @buckets.size
      and @source is some(source)
      and gives(stream, @buckets[@stored.size..], source)
  } else {
    @stored.size == @buckets.size
  }

pub fn Window.new(room: Room = max_window) -> Window { Window { room } }

pub fn Window.is_empty(self) -> Bool { @lowest_total is none }

// It has some sets that come to this total or less.
pub spec fn Window.goes_down_to(self, total: Int) -> Bool {
  @lowest_total is some(lowest) and lowest <= total and @sets > 0
}

// Unless the window is empty, nothing else has moved the stream since its last total came in.
pub spec fn Window.is_fed_by(self, falling: Stream) -> Bool {
  lowest = @lowest_total else return true
  falling.has_reached(lowest - 1) and @source is some(source) and identical(source, falling)
}

// Takes in the stream's next total.
pub inline fn Window.admit(edit self, edit falling: Stream) -> Bucket {
  proved require falling.is_ready() and falling.direction is :falling and @is_fed_by(falling)
  claim @buckets == old @buckets + [result] and @is_fed_by(falling)
  claim result.count == 0 or @goes_down_to(result.total)
  claim every total: Int {
    if (old self).goes_down_to(total) { @goes_down_to(total) }
  }

  if @replay is none and @stored.size == @room { @replay = copy falling }

  spec before = falling
  bucket = falling.next_bucket()
  proof if @replay is some(stream) {
    gives_one_more(stream, @buckets[@stored.size..], before, bucket, falling)
  }

  @buckets = proof_only(@buckets + [bucket])
  @source = proof_only(falling)
  if @replay is none { @stored.push_back(bucket) }
  @sets += bucket.count
  @lowest_total = min(@lowest_total else bucket.total, bucket.total)
  bucket
}

// Returns false if it stopped short, and has to be called again.
pub inline fn Window.drop_above(edit self, ceiling: Int) -> Bool {
  claim if result {
    @buckets == (old @buckets).filter(bucket => bucket.total <= ceiling)
  }

  // A call that stops short has dropped some of those totals, and no other.
  claim result or @buckets.size < (old @buckets).size
  claim any gone in 0..=(old @buckets).size {
    @buckets == (old @buckets)[gone..]
      and every at in 0..gone { (old @buckets)[at].total > ceiling }
  }

  claim every falling: Stream {
    if (old self).is_fed_by(falling) { @is_fed_by(falling) }
  }

  claim every total: Int {
    if total <= ceiling and (old self).goes_down_to(total) { @goes_down_to(total) }
  }

  lowest = @lowest_total else return true
  if lowest > ceiling {
    @stored.clear()
    (@replay, @sets, @lowest_total) = (none, 0, none)
    @buckets = proof_only([])
    return true
  }

  spec all = @buckets
  spec var dropped = 0
  while @stored.first() is some(oldest) and oldest.total > ceiling {
    invariant 0 <= dropped and dropped + @stored.size == old @stored.size
    invariant @stored.items() == all[dropped..old @stored.size]
    invariant every at in 0..dropped { all[at].total > ceiling }
    invariant @sets == all[dropped..].sum(bucket => bucket.count)

    @sets -= oldest.count
    @stored.pop_front()
    spec dropped += 1
  }

  if edit @replay is some(stream) {
    sets_before = @sets
    while stream.next_total() > ceiling {
      invariant 0 <= dropped and dropped + @stored.size < all.size
      invariant @stored.items().is_prefix_of(all[dropped..])
      invariant @source is some(source) and gives(stream, all[dropped + @stored.size..], source)
      invariant every at in 0..dropped { all[at].total > ceiling }
      invariant @sets == all[dropped..].sum(bucket => bucket.count)

      if sets_before - @sets >= sets_per_drop {
        @buckets = proof_only(all[dropped..])
        return false
      }

      @sets -= stream.next_bucket().count
      spec dropped += 1
    }
  }

  proof drops_the_first(all, dropped, ceiling)
  @buckets = proof_only(all[dropped..])
  true
}
