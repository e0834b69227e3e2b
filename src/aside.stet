// To find the sets that have some chosen invoices, those are set aside, the others are searched as
// a list of their own, and the chosen are put back in each set that's found.
part proofs/aside

import ./counting { unchosen }
import ./group { Selection, max_invoices }
import ./money { Cents }
import ./subsets { has, is_among, is_within, total_between, total_of }

// Returns the other invoices' amounts, and what the chosen come to.
pub fn set_aside(chosen: Selection, amounts: [Cents]) -> (List<Cents>, Int) {
  claim result.0 == unchosen(chosen, amounts) and result.1 == total_of(amounts, chosen)

  var others = List<Cents>(), chosen_total = 0
  for position, amount in amounts {
    if (chosen >> position) & 1 == 1 { chosen_total += amount } else { others.push(amount) }
  }

  (others, chosen_total)
}

// Where an invoice that isn't chosen comes among the others.
pub spec fn place_of(chosen: Selection, position: Int) -> Int {
  claim 0 <= result <= max(position, 0)
  claim if chosen == 0 { result == max(position, 0) }

  if position <= 0 { return 0 }
  place_of(chosen, position - 1) + Int(not has(chosen, position - 1))
}

// A set's invoices that aren't chosen, as a set of the others.
pub spec fn rest_of(chosen: Selection, set: Selection) -> Selection {
  opaque
  rest_below(chosen, set, max_invoices)
}

// Turns a set of the others into a set of the whole list, which has the chosen too.
pub fn put_back(chosen: Selection, rest: Selection) -> Selection {
  claim every position in 0..max_invoices {
    has(result, position) == (has(chosen, position) or has(rest, place_of(chosen, position)))
  }

  claim if chosen == 0 { result == rest }

  var set = chosen, place = 0
  for position in 0..max_invoices {
    invariant place == place_of(chosen, position)
    invariant every at in 0..max_invoices {
      has(set, at) == (has(chosen, at) or (at < position and has(rest, place_of(chosen, at))))
    }

    if (chosen >> position) & 1 == 0 {
      set |= ((rest >> place) & 1) << position
      place += 1
    }
  }

  set
}
