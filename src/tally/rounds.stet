// Decides how much of a count is done in each round, so that the cores share it evenly and a time
// limit is kept. None of this changes what's counted.
part of tally

// The left totals are cut into stretches, which the cores count apart. Those near the middle take
// longest, so there have to be several for each core.
const shares_per_round = 24

// The middle total may have a stretch to itself, which isn't worth a share.
const stretches_per_round = shares_per_round + 1

// A round's shares take about this long on one core, on average.
const round_ns = 200_000_000

// The clock is only read between rounds, and where totals are crowded one stretch can take seconds.
// So a round stops its stretches partway if it has to, to end in the time allowed even on a single
// core that's this many times slower than expected.
const slowness = 4

// Returns how many cents of the left totals make one share of a round, in whole bands.
fn Tally.share_width(self) -> Size {
  cost = @cost() else panic("these amounts can't be tallied")
  (first, last) = @span()
  shares = (cost / round_ns + 1) * shares_per_round
  max((last + 1 - first).ceil_div(shares * band_size), 1) * band_size
}

// A stretch looks up a fee's worth of right totals past its end, so it's at least that wide.
fn Tally.stretch_width(self, share_width: Size) -> Size {
  max(share_width, @fee.round_up(band_size))
}

// The most that each stretch may do in one round. It needs another if it reaches either limit.
type Budget { cents: Size, time: Duration? }

fn Budget.new(share_width: Size, deadline: Deadline) -> Budget {
  Budget {
    // That's enough for a stretch and the fee past its end, unless the fee made it wider.
    cents: 2 * share_width,
    time: deadline.time_allowed().map(time => time / (shares_per_round * slowness)),
  }
}

// Returns how many more cents of a stretch may be counted in this round.
fn Tally.cents_within(self, budget: Budget, left: Left, right: Grid, stretch: Stretch) -> Size {
  time = budget.time else return budget.cents
  min(budget.cents, @cents_in(time, left, right, stretch))
}

// Returns how many more cents of a stretch can be counted in about this long. One cent is always
// quick, since it has at most one cell for each column.
fn Tally.cents_in(self, time: Duration, left: Left, right: Grid, stretch: Stretch) -> Size {
  start = stretch.paused?.next_total else stretch.first

  // A left row may be visited twice in a band: for the packed table, and for the plain one.
  rows = 2 * left.rest.row_count() + right.row_count()
  var cents = stretch.last + @fee + 1 - start
  while cents > 1 {
    cells = left.rest.cells_from(start, (stretch.last + 1 - start).clamp(0, cents))
      + right.cells_from(start - @shift, cents)
    micros = (cells / cells_per_ns + rows * (cents / band_size) * visit_ns) / 1000
    if micros <= time.micros() { break }

    // Aiming just under the time keeps a round's stretches even, so that no core waits for long.
    cents = max(cents / 2, cents * time.micros() / micros * 15 / 16)
  }

  cents
}
