import file_details
import system { FakeDisk, FakeEnv }
import ./samples { code, day }

with Fs, Disk, FileInfo, FileControl = FakeDisk.new(), Env = FakeEnv.new()

const header = "driver,start,end,from,to\n"

fn write_roster(date: Str, rows: Str) {
  io.make_folders("roster")
  io.save("roster/{date}.csv", "{header}{rows}")
}

fn duties_of(driver: Str, date: Str) -> List<Text> {
  load("roster", day(date)).duties(code(driver)).map(duty => "{duty.run.hours()} {duty.offset}")
}

test "a driver's duties are the day's own, and then those of three days on each side" {
  for date in 3..=11 {
    write_roster("2027-01-{date.zero_pad(2)}", "D1,{date}:00,25:30,A,B\n")
  }

  write_roster("2027-01-07", "d1,9:00,12:00,a,b\nD2,01:00,02:00,A,B\nD1,07:00,10:00,A,B\n")
  expect duties_of("D1", "2027-01-07") == [
    "09:00-12:00 0",
    "07:00-10:00 0",
    "04:00-25:30 -4320",
    "05:00-25:30 -2880",
    "06:00-25:30 -1440",
    "08:00-25:30 1440",
    "09:00-25:30 2880",
    "10:00-25:30 4320",
  ]
}

test "across a change of the clocks, each row is listed at both times before the next" {
  Env.vars["TZ"] = "EST5EDT,M3.2.0,M11.1.0"
  write_roster("2027-03-13", "D1,22:00,28:00,A,B\nD1,23:00,29:00,A,B\n")
  expect duties_of("D1", "2027-03-14")
    == ["22:00-28:00 -1440", "22:00-28:00 -1380", "23:00-29:00 -1440", "23:00-29:00 -1380"]
}

test "a desk needn't have rosters, and a roster needn't have duties" {
  if each(false, true) { write_roster("2027-01-07", "") }
  expect duties_of("D1", "2027-01-07").is_empty()
}

test "a roster that can't be read is named, and never taken for an empty one" {
  date = each("2027-01-04", "2027-01-07", "2027-01-10")
  file: Path = "roster/{date}.csv"
  io.make_folders("roster")
  match each(0..7) {
    0 => io.save(file, "")
    1 => io.save(file, "run,start,end,from,to\n")
    2 => write_roster(date, "D1,22:00,22:00,A,B\n")
    3 => write_roster(date, "D 1,06:00,09:00,A,B\n")
    4 => io.save(file, concat([header, [0xe9]]))
    5 => io.make_folders(file)
    else => file_details.make_symlink("gone.csv", file)
  }

  problem = { "{duties_of("D1", "2027-01-07")}" } catch e { "{e}" }
  expect problem.contains("{date}.csv")
}
