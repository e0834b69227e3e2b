// Prints sets until there are no more, or there are enough, or time is up.
import parallel
import ./deadline { Deadline }
import ./group { Selection }
import ./halves { Halves }
import ./invoices { Invoice, amounts_of }
import ./join { Join }
import ./listing { Lister, Listing }
import ./payment { Payment }
import ./printer { Lines, Printer }
import ./search { Progress }

// The most that a batch of lines can come to. They're usually about half as long.
const batch_bytes = 2 * 1024 * 1024

// How many cores may make a batch's lines.
const shares = 2

// With fewer invoices than this, listing every set takes about as long as starting threads.
const min_invoices_for_threads = 16

// What's left for a search to go on with.
pub data Printed { count: Size, progress: Progress, halves: Halves }

pub fn print_sets(open: [Invoice], payment: Payment, wanted: Size, deadline: Deadline) -> Printed {
  claim result.halves.is_split() and result.halves.amounts == amounts_of(open)
  claim result.progress.is_true_of(amounts_of(open), payment)

  halves = Halves.new(open.map(invoice => invoice.amount))
  printer = Printer.new(open, payment)
  is_short = wanted <= batch_size(printer) or open.size < min_invoices_for_threads
  if not is_short and join.suits(halves, payment) {
    var joined = Join.new(halves, payment.amount)
    print_many(edit joined, printer, wanted, deadline)
    return Printed { count: joined.count(), progress: joined.progress(), halves }
  }

  var listing = Listing.new(halves, payment)
  if is_short {
    print_few(edit listing, printer, wanted, deadline)
  } else {
    print_many(edit listing, printer, wanted, deadline)
  }

  Printed { count: listing.count(), progress: listing.progress(), halves: listing.into_halves() }
}

fn batch_size(printer: Printer) -> Size { batch_bytes.ceil_div(printer.longest_line) }

fn print_few(edit listing: Listing, printer: Printer, wanted: Size, deadline: Deadline) {
  var sets = List<Selection>(), lines = Lines.new()
  while listing.count() < wanted and not listing.is_finished() and not deadline.is_past() {
    count_before = listing.count()
    sets.clear()
    listing.add_sets(edit sets, min(wanted - count_before, batch_size(printer)))
    printer.fill(edit lines, count_before, sets)
    Stdout.write(lines.text())
  }
}

// Each round finds a batch of sets, while it makes lines of the last batch and writes the one
// before.
fn print_many<T: Lister>(edit lister: T, printer: Printer, wanted: Size, deadline: Deadline) {
  var finding = List<Selection>(), found = List<Selection>()
  var making = List.filled(shares, Lines.new()), made = List.filled(shares, Lines.new())
  loop {
    is_over = lister.is_finished() or deadline.is_past()
    size = if is_over { 0 } else { min(wanted - lister.count(), batch_size(printer)) }
    if size == 0 and found.is_empty() and made.all(lines => lines.text().is_empty()) { return }

    count_before = lister.count() - found.size
    finding.clear()
    _ = parallel.both_complete(
      () => {
        for lines in made { Stdout.write(lines.text()) }
      },
      () => parallel.both_complete(
        () => {
          if size > 0 { lister.add_sets(edit finding, size) }
        },
        () => making.parallel_each((share, edit lines) => {
          (start, end) = (found.size * share / shares, found.size * (share + 1) / shares)
          printer.fill(edit lines, count_before + start, found[start..end])
        }),
      ),
    )

    swap(edit finding, edit found)
    swap(edit making, edit made)
  }
}
