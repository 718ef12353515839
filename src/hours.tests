import ./awards { Award, Status }
import ./book { Neighbor }
import ./limits { Limits }
import ./rosters { Duty }
import ./samples { book_of, crew, day, duty, price, run }

fn award_for(row: Str, status: Status = :confirmed) -> Award {
  Award { run: run(row), crew: crew("NORTH D1 B1"), price: price(1), status }
}

fn listing(book: Book) -> Listing { of_day(day("2027-02-02"), book) }

test "an award is listed just when it's held" (status: Status) {
  text = listing(book_of([award_for("R1,22:00,25:30,A,B", status)])).text
  if status is :refused(_) | :released | :disputed {
    expect text == "2027-02-02 has no hours\n"
  } else {
    expect text.lines()[1..] == ["D1      22:00  25:30  03:30  03:30   ok"]
  }
}

test "each limit is broken by one minute, and they're named in order" {
  tomorrow = Neighbor {
    day: day("2027-02-03"),
    offset: 1440,
    award: award_for("R1,06:00,07:00,A,B"),
  }

  (limits, verdict) = each(
    (Limits { work_minutes: 420, spread_minutes: 900, rest_minutes: 600 }, "ok"),
    (Limits { work_minutes: 419 }, "breaks work"),
    (Limits { spread_minutes: 899 }, "breaks spread"),
    (Limits { rest_minutes: 601 }, "breaks rest"),
    (
      Limits { work_minutes: 1, spread_minutes: 1, rest_minutes: 1440 },
      "breaks work, spread, rest",
    ),
  )
  found = listing(
    book_of([award_for("R1,17:00,20:00,A,B")], [tomorrow], [duty("D1,05:00,09:00,A,B")], limits)
  )
  expect found.text.lines()[1..] == ["D1      05:00  20:00  07:00  15:00   {verdict}"]
  expect found.has_breach == (verdict != "ok")
}

test "a duty that overlaps another day's has no rest at all" {
  last_night = Duty { ..duty("D1,20:00,32:00,A,A"), day: day("2027-02-01"), offset: -1440 }
  duties = [duty("D1,{each("05:00,06:00", "07:00,09:00")},A,A"), last_night]
  expect listing(book_of([], [], duties, Limits { rest_minutes: 1 })).text
    .ends_with("breaks rest\n")
}

test "overlapping duties can add up to more than a service day" {
  duties = List.filled(3, duty("D1,00:00,47:59,A,A"))
  expect listing(book_of([], [], duties)).text.ends_with("  143:57  47:59   ok\n")
}
