// A judged outline as a flat list, with each case's number, like a table of contents.
import ./conditions { Point }
import ./reports { Report, Status }

// `number` is empty for the whole proof. `leaf` counts the cases that aren't split, in order.
pub data Entry { key id: Int, number: Text, status: Status, leaf: Int?, missed: Point? }

pub fn of(report: Report) -> List<Entry> {
  var entries = List<Entry>()
  add(edit entries, report, "")
  entries
}

fn add(edit entries: List<Entry>, report: Report, number: Str) {
  leaf: Int? = if report.cases.is_empty() { entries.count(it => it.leaf is not none) } else { none }
  entries.push(Entry {
    id: report.id,
    number,
    status: report.status,
    leaf,
    missed: report.missed.first(),
  })

  for at, child in report.cases { add(edit entries, child, child_number(number, at)) }
}

pub fn child_number(parent: Str, position: Int) -> Text {
  if parent.is_empty() { "{position + 1}" } else { "{parent}.{position + 1}" }
}

// What to call the case in the middle of a sentence.
pub fn Entry.name(self) -> Text {
  if @number.is_empty() { "the proof" } else { "case {@number}" }
}
