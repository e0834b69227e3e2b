// To find the sets that have some chosen invoices, those are set aside, the others are searched as
// a list of their own, and the chosen are put back in each set that's found.
import ./counting
import ./group { Selection, max_invoices }
import ./money { Cents }
import ./subsets

// Returns the other invoices' amounts, and what the chosen come to.
pub fn set_aside(chosen: Selection, amounts: [Cents]) -> (List<Cents>, Int) {
  claim result.0 == counting.unchosen(chosen, amounts)
    and result.1 == subsets.total_of(amounts, chosen)

  var others = List<Cents>(), chosen_total = 0
  for position, amount in amounts {
    invariant others == counting.unchosen(chosen, amounts[..position])
    invariant chosen_total == subsets.total_between(amounts, chosen, 0, position)

    if (chosen >> position) & 1 == 1 { chosen_total += amount } else { others.push(amount) }
  }

  (others, chosen_total)
}

// Turns a set of the others into a set of the whole list, which has the chosen too.
pub fn put_back(chosen: Selection, rest: Selection) -> Selection {
  var set = chosen, place = 0
  for position in 0..max_invoices {
    if (chosen >> position) & 1 == 0 {
      set |= ((rest >> place) & 1) << position
      place += 1
    }
  }

  set
}
