import ./rosters { Duty }
import ./samples { bid, book_of, duty, run }

fn winners(contests: [Contest], limits: Limits = Limits {}, duties: [Duty] = []) -> List<Text> {
  propose(copy contests, book_of([], [], duties, limits))
    .map(award => "{award.run.id} {award.crew.garage} {award.crew.driver} {award.crew.bus}")
}

test "the run with one option gets it, though another run would have it cheaper" {
  expect winners([
    Contest(run("R1,06:00,09:00,A,B"), [bid("N D1 B1", 1), bid("N D2 B2", 50)]),
    Contest(run("R2,07:00,10:00,A,B"), [bid("S D1 B3", 90)]),
  ]) == ["R2 S D1 B3", "R1 N D2 B2"]
}

test "one driver with several buses is one option" {
  expect winners([
    Contest(run("R1,06:00,09:00,A,B"), [bid("N D1 B1", 1), bid("N D2 B2", 50)]),
    Contest(run("R2,07:00,10:00,A,B"), [bid("N D1 B3", 5), bid("N D1 B4", 6), bid("N D1 B5", 7)]),
  ]) == ["R2 N D1 B3", "R1 N D2 B2"]
}

test "one bus with several drivers is one option" {
  expect winners([
    Contest(run("R1,06:00,09:00,A,B"), [bid("N D1 B1", 1), bid("N D2 B2", 50)]),
    Contest(run("R2,07:00,10:00,A,B"), [bid("N D3 B1", 5), bid("N D4 B1", 6), bid("N D5 B1", 7)]),
  ]) == ["R2 N D3 B1", "R1 N D2 B2"]
}

test "options are counted again after each award" {
  expect winners([
    Contest(run("R1,06:00,09:00,A,B"), [bid("N D1 B1", 1)]),
    Contest(run("R2,06:10,09:00,A,B"), [bid("N D2 B2", 1), bid("N D3 B3", 9)]),
    Contest(run("R3,06:20,09:00,A,B"), [bid("N D1 B1", 1), bid("N D2 B2", 9)]),
  ]) == ["R1 N D1 B1", "R3 N D2 B2", "R2 N D3 B3"]
}

test "ties go to the earlier run and the first code, in whatever order they come" {
  var contests: List<Contest> = [
    Contest(run("R1,07:00,09:00,A,B"), [bid("N D1 B1", 5)]),
    Contest(run("R2,06:00,09:00,A,B"), [bid("S D1 B1", 5), bid("N D1 B1", 5)]),
    Contest(run("R3,06:00,09:00,A,B"), []),
  ]
  if each(false, true) { contests.reverse() }
  expect winners(contests) == ["R2 N D1 B1"]
}

test "one crew can win runs that follow each other" {
  expect winners([
    Contest(run("R1,06:00,09:00,A,B"), [bid("N D1 B1", 5)]),
    Contest(run("R2,09:30,11:00,A,B"), [bid("N D1 B1", 5)]),
  ]) == ["R1 N D1 B1", "R2 N D1 B1"]
}

test "a driver's duties and new awards add up, until a further run would break a limit" {
  limits = each(Limits { work_minutes: 240 }, Limits { spread_minutes: 420 })
  contests = [
    Contest(run("R1,06:00,07:00,A,A"), [bid("N D1 B1", 5)]),
    Contest(run("R2,09:00,11:00,A,A"), [bid("S D1 B2", 5)]),
    Contest(run("R3,11:00,11:01,A,A"), [bid("N D1 B1", 5), bid("N D2 B3", 9)]),
  ]
  expect winners(contests, limits, [duty("D1,04:00,05:00,A,A")])
    == ["R1 N D1 B1", "R2 S D1 B2", "R3 N D2 B3"]
}
