import ./samples { code, run }

fn trip(from: Str, to: Str, minutes: TripMinutes) -> Trip {
  Trip { from: code(from), to: code(to), minutes }
}

test "a trip's time comes from its row, the way back, or else the default" {
  travel = Travel([trip("A", "B", 10), trip("A", "C", 20), trip("C", "A", 25)], 45)
  expect travel.minutes(code("A"), code("B")) == 10 and travel.minutes(code("B"), code("A")) == 10
  expect travel.minutes(code("A"), code("C")) == 20 and travel.minutes(code("C"), code("A")) == 25
  expect travel.minutes(code("B"), code("C")) == 45 and travel.minutes(code("B"), code("B")) == 0
}

test "a trip that's listed twice takes the longer time, and a place can have a layover" {
  travel =
    Travel([trip("A", "B", 10), trip("A", "B", 30), trip("A", "B", 20), trip("A", "A", 5)], 45)
  expect travel.minutes(code("A"), code("B")) == 30 and travel.minutes(code("A"), code("A")) == 5
}

test "two runs need the time to travel between them, to the minute" {
  travel = Travel([trip("B", "C", 20), trip("C", "B", 5)], 45)
  early = run("R1,06:00,08:00,A,B")
  (in_time, too_soon) = (run("R2,08:20,10:00,C,D"), run("R3,08:19,10:00,C,D"))
  expect travel.allows_both(early, in_time) and travel.allows_both(in_time, early)
  expect not travel.allows_both(early, too_soon) and not travel.allows_both(too_soon, early)
  expect not travel.allows_both(early, run("R4,06:30,07:00,B,A"))
  expect travel.allows_both(early, run("R5,08:00,09:00,B,A"))
}

test "a night run reaches into the next day" {
  travel = Travel([], 30)
  night = run("N1,22:00,29:00,A,B")
  expect travel.allows_both(run("R1,05:30,08:00,A,B"), night, -1440)
  expect not travel.allows_both(run("R1,05:29,08:00,A,B"), night, -1440)
  expect not travel.allows_both(night, run("R1,05:29,08:00,A,B"), 1440)
}
