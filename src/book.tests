import ./awards { Status }
import ./samples { book_of, code, crew, day, price, run }

fn morning(status: Status) -> Award {
  Award { run: run("R1,06:00,08:00,A,B"), crew: crew("NORTH D1 B1"), price: price(10), status }
}

test "a held award keeps its run, driver and bus from every garage" {
  var book = book_of([morning(each(:unanswered, :confirmed, :in_doubt))])
  overlapping = run("R2,08:29,10:00,A,B")
  expect book.add(run("R1,06:00,08:00,A,B"), crew("SOUTH D2 B2"), price(1)) is none
  expect book.add(overlapping, crew("SOUTH D1 B2"), price(1)) is none
  expect book.add(overlapping, crew("SOUTH D2 B1"), price(1)) is none
  expect book.add(overlapping, crew("SOUTH D2 B2"), price(1)) == 2
  expect book.add(run("R3,08:30,10:00,A,B"), crew("SOUTH D1 B1"), price(1)) == 3
  expect book.holder(code("R1")) == 1 and book.holder(code("R4")) is none
}

test "an award that was given back holds nothing" {
  var book = book_of([morning(each(:refused("sick"), :released))])
  expect book.add(run("R1,06:00,08:00,A,B"), crew("NORTH D1 B1"), price(1)) == 2
}

test "last night's run keeps its driver, but not its name" {
  night = Award { run: run("R1,22:00,29:45,A,B"), crew: crew("NORTH D1 B1"), price: price(10) }
  var book = book_of([], [Neighbor { day: day("2027-01-06"), offset: -1440, award: night }])
  early = run("R1,06:00,08:00,A,B")
  expect book.clash(early, crew("SOUTH D1 B2")) == Clash { award: night, day: day("2027-01-06") }
  expect book.add(early, crew("SOUTH D1 B2"), price(1)) is none
  expect book.add(early, crew("SOUTH D2 B2"), price(1)) == 1
}

test "a book in which one run is held twice isn't opened" {
  expect Book.open([morning(:confirmed), morning(:unanswered)], [], Travel([], 0)) is none
}
