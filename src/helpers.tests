// Helpers that several test files share. The plain versions of the search are in plain.tests.
import random
import ./group { Selection }
import ./verdict { Verdict }

pub fn one_of(edit rng: random.Rng, texts: [Str]) -> Text { texts[rng.below(texts.size)] }

// Writes any text as one cell of a CSV file.
pub fn quoted_cell(text: Str) -> Text { "\"{text.replace("\"", "\"\"")}\"" }

pub fn file_of(rows: [Text], heading: Str = "invoice,amount") -> Text {
  "{heading}\n" + rows.map(row => "{row}\n").join("")
}

// Returns a file of invoices that are named by their positions: N0, N1 and so on.
pub fn file_of_amounts<T: Shown>(amounts: [T]) -> Text {
  file_of(List.filled_by(amounts.size, at => "N{at},{amounts[at]}"))
}

// These two give positions in the form that the plain versions do.
pub fn positions_of(set: Selection) -> List<Int> { group.positions(set).map(at => Int(at)) }

pub fn certain_positions(verdict: Verdict) -> List<Int> {
  verdict.certainly_paid().map(at => Int(at))
}

// Returns a line without the padding that lines up the summary.
pub fn unpadded(line: Str) -> Text { line.words().list().join(" ") }

// Reads back the certainly paid invoices from a run's output, as in "N1 5.00 (as you said)".
pub fn certain_lines(stdout: Str) -> List<Text> {
  stdout.lines().filter(line => line.starts_with("  ")).map(line => unpadded(line))
}
