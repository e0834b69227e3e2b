// Marks each invoice whose label could be mistaken for another's, so that its name is shown too.
import ./invoices { Invoice, printable }
import ./spelling { key_of }

// Unlike names, labels may look the same, either in the file or once they're printed.
spec fn look_alike(a: Text, b: Text) -> Bool {
  key_of(a) == key_of(b) or key_of(printable(a)) == key_of(printable(b))
}

pub fn mark_lookalikes(edit invoices: [Invoice]) {
  spec before = old invoices

  // An invoice is marked just if another could be mistaken for it.
  claim every at, invoice in before {
    invoices[at].has_lookalike == any other in 0..before.size {
      other != at and look_alike(invoice.label_or_name(), before[other].label_or_name())
    }
  }

  // Nothing else about an invoice changes.
  claim every at, invoice in before {
    invoices[at] == Invoice { ..invoice, has_lookalike: invoices[at].has_lookalike }
  }

  in_file = repeats(invoices.map(invoice => key_of(invoice.label_or_name())))
  in_print = repeats(invoices.map(invoice => key_of(printable(invoice.label_or_name()))))
  for at in 0..invoices.size { invoices[at].has_lookalike = in_file[at] or in_print[at] }
}

// Says of each key whether it's also somewhere else in the list.
fn repeats(keys: [Text]) -> List<Bool> {
  claim result.size == keys.size
  claim every at, key in keys {
    result[at] == any other in 0..keys.size { other != at and keys[other] == key }
  }

  var seen = Set<Text>(), repeated = Set<Text>()
  for done, key in keys {
    invariant every text: Text {
      seen.has(text) == any at in 0..done { keys[at] == text }
    }

    invariant every text: Text {
      repeated.has(text) == any at in 0..done {
        keys[at] == text and any earlier in 0..at { keys[earlier] == text }
      }
    }

    if not seen.add(key) { repeated.add(key) }
  }

  keys.map(key => repeated.has(key))
}
