import ./samples { book_of, code, crew, day, duty, price, run, terms_of }

fn morning(status: Status) -> Award {
  Award { run: run("R1,06:00,08:00,A,B"), crew: crew("NORTH D1 B1"), price: price(10), status }
}

test "a held award keeps its run, driver and bus from every garage" {
  var book =
    book_of([morning(each(:unanswered, :confirmed, :withdrawn, :refused_late, :possibly_refused))])
  overlapping = run("R2,08:29,10:00,A,B")
  expect book.add(run("R1,06:00,08:00,A,B"), crew("SOUTH D2 B2"), price(1)) is none
  expect book.add(overlapping, crew("SOUTH D1 B2"), price(1)) is none
  expect book.add(overlapping, crew("SOUTH D2 B1"), price(1)) is none
  expect book.add(overlapping, crew("SOUTH D2 B2"), price(1)) == 2
  expect book.add(run("R3,08:30,10:00,A,B"), crew("SOUTH D1 B1"), price(1)) == 3
  expect book.holder(code("R1")) == 1 and book.holder(code("R4")) is none
}

test "an award that was given back holds nothing" {
  var book = book_of([morning(each(:refused("sick"), :released, :disputed))])
  expect book.add(run("R1,06:00,08:00,A,B"), crew("NORTH D1 B1"), price(1)) == 2
}

test "last night's run keeps its driver, but not its name" {
  night = Award { run: run("R1,22:00,29:45,A,B"), crew: crew("NORTH D1 B1"), price: price(10) }
  var book = book_of([], [Neighbor { day: day("2027-01-06"), offset: -1440, award: night }])
  early = run("R1,06:00,08:00,A,B")
  expect book.clash(early, crew("SOUTH D1 B2")) == Clash { award: night, day: day("2027-01-06") }
  expect book.add(early, crew("SOUTH D1 B2"), price(1)) is none
  expect book.add(early, crew("SOUTH D2 B2"), price(1)) == 1
}

test "a duty keeps its driver from a run, counting travel on both sides" {
  var book = book_of([], duties: [duty("D1,09:00,12:00,A,B"), duty("D1,10:00,11:00,A,B")])
  for row in ["R1,06:00,08:31,A,B", "R1,10:00,10:30,A,B", "R1,12:29,13:00,A,B"] {
    expect book.add(run(row), crew("NORTH D1 B1"), price(1)) is none
  }

  expect book.add(run("R1,06:00,08:30,A,B"), crew("NORTH D1 B1"), price(1)) == 1
  expect book.add(run("R2,12:00,13:00,B,B"), crew("SOUTH D1 B1"), price(1)) == 2
  expect book.add(run("R3,10:00,10:30,A,B"), crew("NORTH D2 D1"), price(1)) == 3
}

test "a driver's held awards count toward the limits, through any garage, and no others do" (
  status: Status,
) {
  limits = each(Limits { work_minutes: 179 }, Limits { spread_minutes: 299 })
  var book = book_of([morning(status)], limits: limits)
  expect (book.add(run("R2,10:00,11:00,A,B"), crew("SOUTH D1 B2"), price(1)) is none)
    == (status is :unanswered | :confirmed | :withdrawn | :refused_late | :possibly_refused)

  // Buses have no limits.
  expect book.add(run("R3,12:00,13:00,A,B"), crew("NORTH D2 B1"), price(1)) is not none
}

test "a driver who's over the limit on spread can't have a run that falls inside it" {
  duties = [duty("D1,05:00,06:00,A,A"), duty("D1,18:00,19:00,A,A")]
  book = book_of([], [], duties, Limits { spread_minutes: 780 })
  expect book.breach(run("R1,10:00,11:00,A,A"), code("D1"))
    == Breach { rule: :spread, minutes: 840, limit: 780 }
}

test "a run's shortest rest is given, once its work and spread are within their limits" {
  night = Award { run: run("N1,18:00,23:00,A,B"), crew: crew("NORTH D1 B1"), price: price(10) }
  neighbors = [Neighbor { day: day("2027-01-06"), offset: -1440, award: night }]
  duties = [Duty { ..duty("D1,00:00,01:00,A,A"), day: day("2027-01-08"), offset: 1440 }]
  book = book_of([], neighbors, duties, Limits { work_minutes: 600, rest_minutes: 600 })
  for (times, expected) in [
    ("09:00,14:00", "none"),
    ("08:59,14:00", "rest 599"),
    ("08:59,14:02", "rest 598"),
    ("08:57,14:02", "rest 597"),
    ("08:00,18:01", "work 601"),
  ] {
    found = book.breach(run("R1,{times},A,A"), code("D1"))
    expect (found.map(breach => "{breach.rule.name} {breach.minutes}") else "none") == expected
  }

  expect book.allows(run("R1,06:00,08:00,A,A"), crew("NORTH D2 B1"))
}

test "too little rest around another piece doesn't stop a run that has enough" {
  last_night = Duty { ..duty("D1,18:00,23:00,A,A"), day: day("2027-01-06"), offset: -1440 }
  book = book_of([], [], [duty("D1,05:00,09:00,A,A"), last_night], Limits { rest_minutes: 600 })
  expect book.allows(run("R1,09:00,10:00,A,A"), crew("NORTH D1 B1"))
}

test "an award that's confirmed at once takes the next number, and has to fit like any other" {
  var book = book_of([morning(:unanswered)])
  later = run("R2,08:29,10:00,A,B")
  expect book.add_confirmed(run("R1,06:00,08:00,A,B"), crew("SOUTH D2 B2"), price(1)) is none
  expect book.add_confirmed(later, crew("SOUTH D1 B2"), price(1)) is none
  expect book.add_confirmed(later, crew("SOUTH D2 B2"), price(1)) == 2
  expect book.awards == [
    morning(:unanswered),
    Award { run: later, crew: crew("SOUTH D2 B2"), price: price(1), status: :confirmed },
  ]
}

test "a book in which one run is held twice isn't opened" {
  expect Book.open([morning(:confirmed), morning(:unanswered)], [], terms_of(0)) is none
}

fn book_with_new_award() -> Book {
  var book = book_of([])
  expect book.add(run("R1,06:00,08:00,A,B"), crew("NORTH D1 B1"), price(10)) == 1
  book
}

fn status_after(answers: [Answer]) -> Status {
  var book = book_with_new_award()
  for answer in answers { _ = book.record_answer(1, code("NORTH"), answer) }
  book.awards[0].status
}

test "an award follows its garage's last word, but a refusal is final" {
  expect status_after([]) == :unanswered
  expect status_after([:confirm]) == :confirmed
  expect status_after([:confirm, :refuse("flat tire")]) == :refused("flat tire")
  expect status_after([:refuse("sick"), :confirm]) == :disputed
  expect status_after([:refuse("sick"), :confirm, each(:confirm, :refuse(""), :withdraw)])
    == :disputed
}

test "a withdrawal never frees an awarded run" {
  expect status_after([:withdraw]) == :withdrawn
  expect status_after([:withdraw, :confirm]) == :confirmed
  expect status_after([:confirm, :withdraw]) == :withdrawn
  expect status_after([:confirm, :withdraw, :refuse("sick")]) == :refused("sick")
}

test "a garage can't answer for another, and can only refuse an earlier session's held award" (
  answer: Answer,
) {
  var book = book_with_new_award()
  expect book.record_answer(1, code("SOUTH"), answer) == :no_such_award
  expect book.record_answer(each(0, 2), code("NORTH"), answer) == :no_such_award
  expect book.awards[0].status == :unanswered

  var later = book_of(book.awards)
  expect later.record_answer(1, code("SOUTH"), answer) == :no_such_award
  receipt = later.record_answer(1, code("NORTH"), answer)
  if answer is :refuse(_) {
    expect receipt == :flagged and later.awards[0].status == :refused_late
  } else {
    expect receipt == :earlier_session and later.awards[0].status == :unanswered
  }
}

test "the dispatcher can confirm or release a held award, and can't bring one back" {
  var book =
    book_of([morning(each(:unanswered, :confirmed, :withdrawn, :refused_late, :possibly_refused))])
  expect book.settle(1, :confirm) is none and book.awards[0].status == :confirmed
  expect book.settle(1, :release) is none and book.awards[0].status == :released
  expect book.settle(1, :confirm) == :given_back and book.settle(2, :release) == :no_such_award
}

test "the dispatcher can only release a disputed award" {
  var book = book_of([morning(:disputed), morning(:confirmed)])
  expect book.settle(1, :confirm) == :given_back and book.settle(1, :release) is none
  expect book.awards[0].status == :released and book.holder(code("R1")) == 2
  expect book.settle(1, :release) == :given_back
}
