import ./awards { Status }
import ./samples { book_of, code, crew, price, run }

const typed = Operands { run: "52x", garage: "south", driver: "d8", bus: "s3", cost: "62.5" }

fn read_operands(operands: Operands) -> Assignment {
  garages = ["NORTH", "SOUTH"].map(name => GarageSetup { name: code(name), planner: "true" })
  Assignment(operands, [run("41,06:00,09:30,A,B"), run("52X,23:00,25:30,B,A")], garages)
}

fn complaint(operands: Operands) -> Text {
  _ = read_operands(operands) catch e { return "{e}" }
  "none"
}

test "codes are read in either case, and the run is the file's" {
  expect read_operands(typed) == Assignment {
    run: run("52X,23:00,25:30,B,A"),
    crew: crew("SOUTH D8 S3"),
    price: price(62.50),
  }
}

test "an operand that's wrong is named" {
  expect complaint(Operands { ..typed, run: "99" }) == "run 99 isn't in the file of runs"
  expect complaint(Operands { ..typed, garage: "west" }) == "garage WEST isn't in desk.json"
  expect complaint(Operands { ..typed, driver: "d 8" })
    == `driver "d 8" must be a code of letters, digits, - and _`
  expect complaint(Operands { ..typed, bus: "" })
    == `bus "" must be a code of letters, digits, - and _`
}

test "any cost is read as it's printed, with or without its last zeros" (cost: Cost) {
  expect read_cost(cost.text()) == cost and read_cost(cost.text().without_trailing_zeros()) == cost
}

test "a cost is from 0 to a billion, in digits with at most two decimals" {
  expect read_cost("0") == 0 and read_cost("1000000000.00") == 1_000_000_000

  cost = each(
    "-0.01",
    "1000000000.01",
    "99999999999999999999",
    "1.005",
    "1.500",
    "1e2",
    "+5",
    "1,50",
    "1.2.",
    ".",
    "",
  )
  expect complaint(Operands { ..typed, cost })
    == "cost \"{cost}\" must be a number from 0 to 1000000000, with at most two decimals"
}

test "a run is assigned unless an award holds it, and that award stays as it was" (status: Status) {
  agreed = read_operands(typed)
  earlier = Award {
    run: agreed.run,
    crew: crew(each("NORTH D1 N1", "SOUTH D8 S3")),
    price: price(1),
    status,
  }

  var book = book_of([earlier])
  if status is :unanswered | :confirmed | :withdrawn | :refused_late | :possibly_refused {
    expect agreed.add_to(edit book) fails :run_held(1, _)
    expect book.awards == [earlier]
  } else {
    expect agreed.add_to(edit book) == 2
    expect book.awards == [
      earlier,
      Award { run: agreed.run, crew: agreed.crew, price: agreed.price, status: :confirmed },
    ]
  }
}
