// One of the four small tables: every total that a group of invoices can make, in rising order.
import ./money { Cents }

pub const max_invoices = 64
pub const max_group_size = max_invoices / 4

// A set of invoices. Bit i stands for the invoice at position i in the whole list.
pub type Selection = u64

// Returns the positions of a set's invoices, in rising order.
pub fn positions(set: Selection) -> List<Size> {
  claim every position in result { position < max_invoices and has(set, position) }
  claim every position in 0..max_invoices {
    if has(set, position) { result.has(position) }
  }

  claim every i in 0..result.size {
    every j in 0..i { result[j] < result[i] }
  }

  var found = List<Size>()
  for position in 0..max_invoices {
    if (set >> position) & 1 == 1 { found.push(position) }
  }

  found
}

pub spec fn has(set: Selection, position: Int) -> Bool {
  0 <= position < max_invoices and (set >> position) & 1 == 1
}

// Stands for all of the sets that have one total. The search handles them as one, so equal totals
// make it faster, and it can still count them and say what they share.
pub data Bucket {
  total: Int,
  count: u64,
  common: Selection,  // the invoices that are in every one of the sets
}

pub type Group {
  pub readonly buckets: List<Bucket>,
  sets: List<Selection>,  // sorted by total
  starts: List<Size>,     // where each bucket's sets begin
}

// Builds the table for the invoices from position `start` up to `end`. It includes the empty set.
pub fn Group.new(amounts: [Cents], start: Size, end: Size) -> Group {
  require start <= end <= amounts.size <= max_invoices, end - start <= max_group_size

  var subsets: List<(Int, Selection)> = [(0, 0)]
  for position in start..end {
    for i in 0..subsets.size {
      (total, set) = subsets[i]
      subsets.push((total + amounts[position], set | (u64(1) << position)))
    }
  }

  subsets.sort_by_int(((total, _)) => total)

  var buckets = List<Bucket>(), starts = List<Size>()
  for i, (total, set) in subsets {
    if i == 0 or subsets[i - 1].0 != total {
      buckets.push(Bucket { total, count: 0, common: set })
      starts.push(i)
    }

    edit bucket = buckets[buckets.size - 1]
    bucket.count += 1
    bucket.common &= set
  }

  Group { buckets, sets: subsets.map(((_, set)) => set), starts }
}

pub fn Group.lowest(self) -> Int { @buckets[0].total }

pub fn Group.highest(self) -> Int { @buckets[@buckets.size - 1].total }

// Returns the sets that the bucket at this index stands for.
fn Group.sets_in(self, index: Size) -> [Selection] {
  start = @starts[index]
  @sets[start..start + Int(@buckets[index].count)]
}

// Visits every way to make a total from a set of each group. It stops, and returns false, as soon
// as `visit` returns false. The search doesn't store the sets behind a total, so this finds them
// again, by walking down one table and up the other.
pub fn each_set<E>(
  first: Group,
  second: Group,
  total: Int,
  visit: fn(Selection) -> Bool fails E,
) -> Bool {
  var i = first.buckets.size - 1, j = 0
  while i >= 0 and j < second.buckets.size {
    sum = first.buckets[i].total + second.buckets[j].total
    if sum == total {
      for one in first.sets_in(i) {
        for other in second.sets_in(j) {
          if not visit(one | other) { return false }
        }
      }
    }

    i -= Int(sum >= total)
    j += Int(sum <= total)
  }

  true
}
