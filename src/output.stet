// Prints sets until there are no more, or there are enough, or time is up.
import parallel
import ./aside
import ./deadline { Deadline }
import ./group { Selection }
import ./halves { Halves }
import ./invoices { Invoice, amounts_of }
import ./join { Join }
import ./lister { Lister }
import ./listing { Listing }
import ./printer { Lines, Page, Printer }
import ./search { Progress }
import ./subsets { is_within }
import ./terms { Remainder, Terms }

// The most that a batch of lines can come to. They're usually about half as long.
const batch_bytes = 2 * 1024 * 1024

// How many cores may make a batch's lines.
const shares = 2

// With fewer invoices than this, listing every set takes about as long as starting threads.
const min_invoices_for_threads = 16

// What was printed, and what's left for a search to go on with.
pub data Printed { count: Size, page: Page, progress: Progress, halves: Halves }

pub fn print_sets(
  open: [Invoice],
  terms: Terms,
  rest: Remainder,
  wanted: Size,
  deadline: Deadline,
) -> Printed {
  proved require rest == terms.remainder(open.map(invoice => invoice.amount))
  claim result.halves.is_split() and result.halves.amounts == rest.amounts
  claim result.progress.is_true_of(rest.amounts, rest.payment)
  claim result.count == result.page.sets.size

  // With no time limit, it only leaves a set out if it has printed as many as were wanted.
  claim every set: Selection {
    if deadline.time is none and terms.is_met_by(amounts_of(open), set) {
      result.page.sets.has(set) or result.count >= wanted
    }
  }

  (halves, payment) = (Halves.new(rest.amounts), rest.payment)
  printer = Printer.new(open, terms)
  is_short = wanted <= batch_size(printer) or open.size < min_invoices_for_threads
  if not is_short and join.suits(halves, payment) {
    var joined = Completed { others: Join.new(halves, payment.amount), required: terms.required }
    page = print_many(edit joined, printer, wanted, deadline)
    return Printed { count: joined.count(), page, progress: joined.progress(), halves }
  }

  var listing = Completed { others: Listing.new(halves, payment), required: terms.required }
  page = if is_short {
    print_few(edit listing, printer, wanted, deadline)
  } else {
    print_many(edit listing, printer, wanted, deadline)
  }

  Printed {
    count: listing.count(),
    page,
    progress: listing.progress(),
    halves: (take listing.others).into_halves(),
  }
}

// Lists the sets of the invoices that aren't required, and puts the required ones in each.
type Completed<T: Lister> { others: T, required: Selection }

Completed<T: Lister> is Lister {
  spec fn is_match(self, set: Selection) -> Bool {
    is_within(@required, set) and @others.is_match(aside.rest_of(@required, set))
  }

  spec fn given_sets(self) -> [Selection] {
    @others.given_sets().map(rest => aside.put_back(@required, rest))
  }

  fn count(self) -> Size { @others.count() }

  fn is_finished(self) -> Bool {
    prove every set: Selection {
      if is_within(@required, set) {
        aside.put_back(@required, aside.rest_of(@required, set)) == set
      }
    } by {
      aside.comes_back(@required, set, 0)
    }

    @others.is_finished()
  }

  fn add_sets(edit self, edit sets: List<Selection>, size: Size) {
    start = sets.size
    @others.add_sets(edit sets, size)
    prove if @required == 0 {
      @given_sets() == @others.given_sets()
        and (old self).given_sets() == (old @others).given_sets()
    }

    if @required == 0 { return }
    for at in start..sets.size { sets[at] = aside.put_back(@required, sets[at]) }
  }

  fn progress(self) -> Progress { @others.progress() }
}

fn batch_size(printer: Printer) -> Size { batch_bytes.ceil_div(printer.longest_line) }

// The lister has gone on until it had to stop, and the page has all that it gave, in order.
spec fn is_printed<T: Lister>(
  page: Page,
  before: T,
  lister: T,
  wanted: Size,
  deadline: Deadline,
) -> Bool {
  lister.given_sets() == before.given_sets() + page.sets and every set: Selection {
    if deadline.time is none and before.is_match(set) {
      lister.given_sets().has(set) or lister.given_sets().size >= wanted
    }
  }
}

fn print_few(
  edit listing: Completed<Listing>,
  printer: Printer,
  wanted: Size,
  deadline: Deadline,
) -> Page {
  claim is_printed(result, old listing, listing, wanted, deadline)

  var sets = List<Selection>(), lines = Lines.new(), page = Page.new()
  while listing.count() < wanted and not listing.is_finished() and not deadline.is_past() {
    count_before = listing.count()
    sets.clear()
    listing.add_sets(edit sets, min(wanted - count_before, batch_size(printer)))
    printer.fill(edit lines, count_before, sets)
    page.write(lines)
  }

  page
}

// Each round finds a batch of sets, while it makes lines of the last batch and writes the one
// before.
fn print_many<T: Lister>(
  edit lister: T,
  printer: Printer,
  wanted: Size,
  deadline: Deadline,
) -> Page {
  claim is_printed(result, old lister, lister, wanted, deadline)

  var page = Page.new()
  var finding = List<Selection>(), found = List<Selection>()
  var making = List.filled(shares, Lines.new()), made = List.filled(shares, Lines.new())
  loop {
    invariant making.size == shares and made.size == shares
    invariant every lines in made { lines.text().size > 0 or lines.sets.is_empty() }
    invariant lister.given_sets() == (old lister).given_sets() + page.sets + sets_in(made) + found

    is_over = lister.is_finished() or deadline.is_past()
    size = if is_over { 0 } else { min(wanted - lister.count(), batch_size(printer)) }
    if size == 0 and found.is_empty() and made.all(lines => lines.text().is_empty()) { return page }

    count_before = lister.count() - found.size
    finding.clear()
    spec written = page.sets
    spec given = lister.given_sets()
    _ = parallel.both_complete(
      () => {
        for at, lines in made {
          invariant page.sets == written + sets_in(made[..at])

          page.write(lines)
        }
      },
      () => parallel.both_complete(
        () => {
          if size > 0 { lister.add_sets(edit finding, size) }
        },
        () => making.parallel_each((share, edit lines) => {
          invariant sets_in(making[..share]) == found[..found.size * share / shares]

          (start, end) = (found.size * share / shares, found.size * (share + 1) / shares)
          printer.fill(edit lines, count_before + start, found[start..end])
        }),
      ),
    )

    // Each batch has moved on by one stage.
    prove page.sets == written + sets_in(made)
    prove sets_in(making) == found
    prove lister.given_sets() == given + finding
    prove given == (old lister).given_sets() + page.sets + sets_in(making)
    swap(edit finding, edit found)
    swap(edit making, edit made)
  }
}

spec fn sets_in(batch: [Lines]) -> [Selection] {
  opaque
  batch.flat_map(lines => lines.sets)
}
