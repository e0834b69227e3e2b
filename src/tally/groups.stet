// Splits a tally's amounts into its four groups.
part of tally

// The four groups. No amount is zero or negative.
data Groups {
  left_rows: List<Int>,
  left_columns: List<Int>,
  right_rows: List<Int>,
  right_columns: List<Int>,
}

fn Groups.left_total(self) -> Int { @left_rows.sum() + @left_columns.sum() }

fn Groups.right_total(self) -> Int { @right_rows.sum() + @right_columns.sum() }

// Small amounts make the best columns, as their totals are close together. Repeated amounts make
// the best rows, where equal totals are merged.
fn split(amounts: [Int]) -> Groups {
  claim is_permutation(result.right() + result.left(), amounts)

  ordered = amounts.sorted_by(amount => (amounts.count(other => other == amount), amount))
  size = min(amounts.size / 4 + grid.extra_column_invoices, amounts.size / 2)
  (left_columns, right_columns) = (ordered[..size], ordered[size..2 * size])

  // The right half takes rows until the two would take about as long. It starts with the repeated
  // amounts, since rows of unequal weights cost it nothing extra.
  rows = ordered[2 * size..]
  balance = 2 * count_totals(rows) * left_row_ns(left_columns) / (right_row_ns(right_columns) + 1)
  most = min(size, max_invoices / 2 - size)
  var left_rows = List<Int>(), right_rows = List<Int>()
  for done, amount in reverse rows {
    invariant is_permutation(left_rows + right_rows, rows[done..])

    suits_right = count_totals(copy right_rows + [amount]).pow(2) <= balance
    if left_rows.size == most or (suits_right and right_rows.size < most) {
      right_rows.push(amount)
    } else {
      left_rows.push(amount)
    }
  }

  Groups { left_rows, left_columns, right_rows, right_columns }
}
