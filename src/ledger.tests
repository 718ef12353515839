import system { FakeDisk, FakeEnv }
import ./awards { Status }
import ./sample_ledger { award_for, open_day, save_day }
import ./samples { crew, day, run, terms_of }

with Fs, Disk, FileInfo, FileControl = FakeDisk.new(), Env = FakeEnv.new()

test "saved awards are read back, on their own day" (status: Status) {
  award = award_for("R1,06:00,25:30,A,B", status)
  save_day("2027-01-07", [award])
  expect open_day("2027-01-07").awards == [award] and open_day("2027-01-08").awards.is_empty()
}

test "nearby days' held awards are in the book" {
  save_day("2027-01-06", [
    award_for("N1,22:00,29:00,A,B", :confirmed),
    award_for("N2,22:00,29:00,A,B", :released),
  ])
  save_day("2027-01-08", [award_for("R1,05:00,08:00,A,B", :unanswered)])
  save_day("2027-01-11", [award_for("R2,05:00,08:00,A,B", :confirmed)])
  expect open_day("2027-01-07").neighbors.map(near => "{near.award.run.id} {near.offset}")
    == ["N1 -1440", "R1 1440"]
}

test "the latest run and the longest trip reach the second day after, in either order" {
  late = ("2027-01-05", "N1,46:00,47:59,A,B")
  early = ("2027-01-07", "R1,23:58,24:30,A,B")
  (held, wanted) = each((late, early), (early, late))
  save_day(held.0, [
    award_for(held.1, each(:unanswered, :confirmed, :withdrawn, :refused_late, :possibly_refused)),
  ])

  book = Ledger.lock("ledger", day(wanted.0)).open_book(terms_of(travel_minutes: 1440))
  expect book.clash(run(wanted.1), crew("SOUTH D1 B2")) is some(clash) and clash.day == day(held.0)
}

test "a damaged day is never taken for an empty one" {
  Fs.files["ledger/2027-01-07.json"] = copy each("", `{"awards":[`, "\{}").bytes
  expect open_day(each("2027-01-07", "2027-01-08")) fails error.Error { .. }
}

test "a day in which a run is held twice is refused" {
  award = award_for("R1,06:00,09:00,A,B", :confirmed)
  save_day("2027-01-07", [award, award])
  expect open_day("2027-01-07") fails error.Error { .. }
}

test "the lock covers every day" {
  _held = Ledger.lock("ledger", day("2027-01-07"))
  expect open_day("2027-01-08") fails error.Error { .. }
}
