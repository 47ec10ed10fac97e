// Dates a box of letters that are known to be in order. Dates are passed as day numbers.

import time { Date }
import undated { Conflict, Gap, Range, Trust }
import unicode

type Letter { subject: Text, written: Range = Range.unknown(), trust: Trust = :level(1) }

fn day(text: Str) -> Int {
  (Date.parse(text) else panic("the demo's dates are real")).day_number()
}

fn on(text: Str) -> Range { Range.exactly(day(text)) }

fn during(year: Int) -> Range { Range.between(day("{year}-01-01"), day("{year}-12-31")) }

fn day_text(number: Int?) -> Text {
  if number is some(known) { "{Date.from_day_number(known)}" } else { "unbounded" }
}

fn report(letters: [Letter], gap: Gap) -> Text {
  dated = undated.date(letters.map(letter => letter.written), gap) catch Conflict(conflict) {
    return explain(conflict, letters)
  }

  var rows: List<List<Text>> = [["Letter", "Earliest", "Estimate", "Latest"]]
  for at, item in dated {
    rows.push([
      letters[at].subject,
      day_text(item.earliest),
      day_text(item.estimate),
      day_text(item.latest),
    ])
  }

  unicode.format_table(rows, [])
}

// Dates the letters even if some of their dates are wrong, and says which those are.
fn report_doubts(letters: [Letter], gap: Gap) -> Text {
  trusts = letters.map(letter => letter.trust)
  var rows: List<List<Text>> = [["Letter", "Its date is", "Estimate"]], reasons = ""
  for at, item in undated.judge(letters.map(letter => letter.written), gap, trusts) {
    verdict = if letters[at].written.is_known() { item.verdict.name } else { "unknown" }
    rows.push([letters[at].subject, verdict, day_text(item.dated.estimate)])
    if item.conflict is some(conflict) { reasons.add("{explain(conflict, letters)}\n") }
  }

  unicode.format_table(rows, []) + reasons
}

fn explain(conflict: Conflict, letters: [Letter]) -> Text {
  (by_dates, by_gaps) = match conflict.reason {
    :too_close => ("at most", "at least")
    :too_far => ("at least", "at most")
  }

  names = "\"{letters[conflict.first].subject}\" and \"{letters[conflict.last].subject}\""
  days = conflict.last_date - conflict.first_date
  if days < 0 { return "{names} are out of order by at least {-days} days." }
  apart = "{by_dates} {days} days apart"
  "{names} are {apart}, but the gaps between them total {by_gaps} {conflict.gap_total}."
}

fn box_of_letters() -> List<Letter> {
  [
    Letter { subject: "Leaving home" },
    Letter { subject: "Safe arrival", written: on("1851-03-02") },
    Letter { subject: "New lodgings" },
    Letter { subject: "The fever", written: during(1851) },
    Letter { subject: "Recovery" },
    Letter { subject: "A proposal", written: during(1852) },
    Letter { subject: "The wedding", written: on("1852-10-09") },
    Letter { subject: "Coming back" },
  ]
}

// The fever's year has been misread, and the wedding's date is from the parish register.
fn box_with_a_wrong_year() -> List<Letter> {
  var letters = box_of_letters()
  letters[3].written = during(1857)
  letters[6].trust = :certain
  letters
}

fn main() {
  letters = box_of_letters()
  Console.print("If the letters are at least 14 days apart:")
  Console.print(report(letters, Gap { least: 14 }))
  for most in [120, 90] {
    Console.print("If they're also at most {most} days apart:")
    Console.print(report(letters, Gap { least: 14, most }))
  }

  Console.print("\nIf the fever's 1851 is misread as 1857:")
  Console.print(report_doubts(box_with_a_wrong_year(), Gap { least: 14 }))
}
