// What `cover hours` prints: how much each driver has on one day, and which limits that breaks.
import time
import unicode
import ./book { Book }
import ./codes { Code }
import ./limits { Rule, Workload }
import ./runs { hours_and_minutes }

pub data Listing { text: Text, has_breach: Bool }

pub spec fn is_within_limits(book: Book, driver: Code) -> Bool {
  pieces = book.pieces_with([], driver)
  book.terms.limits.allow(pieces) and every piece in pieces { book.has_rest_around(piece, driver) }
}

pub fn of_day(day: time.Date, book: Book) -> Listing {
  claim result.has_breach == any driver: Code { not is_within_limits(book, driver) }

  var rows: List<List<Text>> = [["driver", "first", "last", "work", "spread", "limits"]]
  var has_breach = false
  listed = drivers(book)
  for at, driver in listed {
    invariant has_breach == any seen in listed[..at] { not is_within_limits(book, seen) }

    total = Workload.of(book.pieces(driver)) else continue
    broken = broken_rules(book, driver)
    if not broken.is_empty() { has_breach = true }
    rows.push([
      "{driver}",
      "{total.first}",
      "{total.last}",
      hours_and_minutes(total.work),
      hours_and_minutes(total.spread()),
      if broken.is_empty() { "ok" } else { "breaks {broken.map(rule => rule.name).join(", ")}" },
    ])
  }

  text = if rows.size == 1 { "{day} has no hours\n" } else { unicode.format_table(rows, []) }
  Listing { text, has_breach }
}

// Returns every driver who could have a piece on the day, in order of code.
fn drivers(book: Book) -> List<Code> {
  claim every driver: Code {
    result.has(driver) or book.pieces_with([], driver).is_empty()
  }

  Set.of(book.terms.roster.drivers() + book.awards.map(award => award.crew.driver)).keys().sorted()
}

fn broken_rules(book: Book, driver: Code) -> List<Rule> {
  claim result.is_empty() == is_within_limits(book, driver)

  pieces = book.pieces(driver)
  var broken = book.terms.limits.breaches(pieces).map(breach => breach.rule)
  if pieces.any(piece => book.short_rest(piece, driver) is not none) { broken.push(:rest) }
  broken
}
