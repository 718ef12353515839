import ./samples { run }

fn pieces_of(times: [Str]) -> List<Piece> { times.map(both => run("R1,{both},A,A").piece()) }

test "work counts overlapping pieces twice, and spread runs from the first start to the last end" {
  total = Workload.of(pieces_of(["08:00,09:00", "05:00,25:30", "06:00,07:00"]))
    else panic("there are pieces")
  expect "{total.first} {total.last}" == "05:00 25:30"
  expect total.work == 1350 and total.spread() == 1230
}

test "exactly the limit is allowed" {
  pieces = pieces_of(["12:00,15:00", "06:00,08:00"])
  expect Limits { work_minutes: 300, spread_minutes: 540 }.breaches(pieces).is_empty()
  expect Limits {}.breaches(pieces).is_empty()
  expect Limits { work_minutes: 299, spread_minutes: 539 }.breaches(pieces) == [
    Breach { rule: :work, minutes: 300, limit: 299 },
    Breach { rule: :spread, minutes: 540, limit: 539 },
  ]
}
