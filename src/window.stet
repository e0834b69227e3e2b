// The run of right totals that match a search's next left total, and how many sets they stand for.
//
// A large fee can make the run as long as the half's full list. So only its start is stored, and a
// copy of the stream gives the rest again when they're due to leave.
import ./group { Bucket }
import ./halves { Room, max_window }
import ./stream { Stream }

pub type Window {
  room: Room = max_window,
  pub readonly stored: Deque<Bucket> = Deque(),
  replay: Stream? = none,  // starts at the first total that wasn't stored
  pub readonly sets: u64 = 0,
  lowest_total: Int? = none,
} where lowest_total is none or sets > 0
  claim @stored.size <= @room
  claim if @replay is some(stream) {
    stream.is_ready()
  } else {
    @sets == @stored.items().sum(bucket => bucket.count)
  }

pub fn Window.new(room: Room = max_window) -> Window { Window { room } }

pub fn Window.is_empty(self) -> Bool { @lowest_total is none }

// It has some sets that come to this total or less.
pub spec fn Window.goes_down_to(self, total: Int) -> Bool {
  @lowest_total is some(lowest) and lowest <= total and @sets > 0
}

// Takes in the stream's next total. Unless the window is empty, nothing else may have moved the
// stream since the last one.
pub inline fn Window.admit(edit self, edit falling: Stream) -> Bucket {
  proved require falling.is_ready()
  claim result.count == 0 or @goes_down_to(result.total)
  claim every total: Int {
    if (old self).goes_down_to(total) { @goes_down_to(total) }
  }

  if @replay is none and @stored.size == @room { @replay = copy falling }

  bucket = falling.next_bucket()
  if @replay is none { @stored.push_back(bucket) }
  @sets += bucket.count
  @lowest_total = min(@lowest_total else bucket.total, bucket.total)
  bucket
}

pub inline fn Window.drop_above(edit self, ceiling: Int) {
  claim every total: Int {
    if total <= ceiling and (old self).goes_down_to(total) { @goes_down_to(total) }
  }

  lowest = @lowest_total else return
  if lowest > ceiling {
    @stored.clear()
    (@replay, @sets, @lowest_total) = (none, 0, none)
    return
  }

  while @stored.first() is some(oldest) and oldest.total > ceiling {
    @sets -= oldest.count
    @stored.pop_front()
  }

  if edit @replay is some(stream) {
    while stream.next_total() > ceiling { @sets -= stream.next_bucket().count }
  }
}
