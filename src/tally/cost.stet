// Estimates how long a tally will take.
part of tally

// Each core keeps a count for each cent of the fee, so a Search takes over beyond this.
const max_fee = 1 << 20

const cells_per_ns = 2
const visit_ns = 25
const table_ns_per_set = 20

// Returns about how many nanoseconds the count would take on one core, or none if it can't be done.
// If it can, so can a count of just the sets that have some chosen invoices.
pub fn Tally.cost(self) -> Int? {
  if not @is_in_reach { return 0 }
  if @groups.left_total() + @groups.right_total() > grid.max_cell_total or @fee > max_fee {
    return none
  }

  (first, last) = @span()
  max(last - first, 0)
    + (table_ns_per_set << @groups.left_columns.size)
    + count_totals(@groups.left_rows) * left_row_ns(@groups.left_columns)
    + count_totals(@groups.right_rows) * right_row_ns(@groups.right_columns)
}

// Returns about how many nanoseconds it takes to tally a row. On average, half of it is streamed.
fn left_row_ns(columns: [Int]) -> Int {
  (sets, cents) = (1 << columns.size, columns.sum())
  if packed.is_crowded(sets, cents * 2 / 3) {
    cents / 300
  } else {
    sets / 2 + visits_ns(columns) / 2
  }
}

fn right_row_ns(columns: [Int]) -> Int { (1 << columns.size) / 3 + visits_ns(columns) }

// A row comes out of the heap once for each band that it has a cell in.
fn visits_ns(columns: [Int]) -> Int {
  visit_ns * min(1 << columns.size, columns.sum() / band_size + 1)
}

// Returns the most totals that the amounts could make, given which of them are repeated.
fn count_totals(amounts: [Int]) -> Int {
  var count = 1
  for at, amount in amounts {
    earlier = amounts[..at].count(other => other == amount)
    count = count / (earlier + 1) * (earlier + 2)
  }

  min(count, amounts.sum() + 1)
}
