// Prints sets until there are no more, or there are enough, or time is up.
import parallel
import ./deadline { Deadline }
import ./group { Selection }
import ./listing { Listing }
import ./printer { Lines, Printer }

// The most that a batch of lines can come to. They're usually about half as long.
const batch_bytes = 2 * 1024 * 1024

// How many cores may make a batch's lines.
const shares = 3

pub fn batch_size(printer: Printer) -> Size { batch_bytes.ceil_div(printer.longest_line) }

// For a listing that's too short to be worth starting threads for.
pub fn print_few(edit listing: Listing, printer: Printer, wanted: Size, deadline: Deadline) {
  var sets = List<Selection>(), lines = Lines.new()
  while listing.count < wanted and not listing.is_finished() and not deadline.is_past() {
    count_before = listing.count
    sets.clear()
    listing.add_sets(edit sets, min(wanted - count_before, batch_size(printer)))
    printer.fill(edit lines, count_before, sets)
    Stdout.write(lines.text())
  }
}

// Each round finds a batch of sets, while it makes lines of the last batch and writes the one
// before.
pub fn print_many(edit listing: Listing, printer: Printer, wanted: Size, deadline: Deadline) {
  var finding = List<Selection>(), found = List<Selection>()
  var making = List.filled(shares, Lines.new()), made = List.filled(shares, Lines.new())
  loop {
    is_over = listing.is_finished() or deadline.is_past()
    size = if is_over { 0 } else { min(wanted - listing.count, batch_size(printer)) }
    if size == 0 and found.is_empty() and made.all(lines => lines.text().is_empty()) { return }

    count_before = listing.count - found.size
    finding.clear()
    _ = parallel.both_complete(
      () => {
        for lines in made { Stdout.write(lines.text()) }
      },
      () => parallel.both_complete(
        () => {
          if size > 0 { listing.add_sets(edit finding, size) }
        },
        () => making.parallel_each((share, edit lines) => {
          (start, end) = (found.size * share / shares, found.size * (share + 1) / shares)
          printer.fill(edit lines, count_before + start, found[start..end])
        }),
      ),
    )

    swap(edit finding, edit found)
    swap(edit making, edit made)
  }
}
