// Travel and rest on the nights when the clocks change, from the calendar through to the book.
import io
import random
import system { FakeDisk, FakeEnv }
import time
import zone
import ./book { Book }
import ./ledger { Ledger }
import ./limits { Limit, Limits }
import ./rosters
import ./runs
import ./sample_ledger { award_for, open_day, save_day }
import ./samples { code, crew, day, run, terms_of }

with Fs, Disk, FileInfo, FileControl = FakeDisk.new(), Env = FakeEnv.new()

// Whether one driver is kept from doing both runs, in a zone whose clocks change at 02:00 on
// Sunday.
fn clash_over_weekend(first_day: Str, first: Str, second_day: Str, second: Str) -> Bool {
  Env.vars["TZ"] = "EST5EDT,M3.2.0,M11.1.0"
  (held, wanted) =
    each(((first_day, first), (second_day, second)), ((second_day, second), (first_day, first)))
  save_day(held.0, [award_for(held.1, :confirmed)])
  open_day(wanted.0).clash(run(wanted.1), crew("SOUTH D1 B2")) is not none
}

test "runs that overlap by the clock still clash on the night that it goes forward" {
  expect clash_over_weekend("2027-03-13", "N1,24:30,25:30,A,B", "2027-03-14", "R1,00:15,01:00,A,B")
}

test "nobody travels in the hour that's lost" {
  start = each("05:29", "05:30")
  expect clash_over_weekend(
    "2027-03-13",
    "N1,22:00,28:00,A,B",
    "2027-03-14",
    "R1,{start},08:00,A,B",
  ) == (start == "05:29")
}

test "runs that overlap in elapsed time clash on the night that the clocks go back" {
  expect clash_over_weekend("2027-11-06", "N1,28:00,29:00,A,B", "2027-11-07", "R1,02:30,03:30,A,B")
}

test "the hour that's gained isn't counted on for travel" {
  start = each("04:29", "04:30")
  expect clash_over_weekend(
    "2027-11-06",
    "N1,22:00,28:00,A,B",
    "2027-11-07",
    "R1,{start},08:00,A,B",
  ) == (start == "04:29")
}

test "01:50 to 03:00 is ten minutes when the clocks go forward, whichever days the runs are on" {
  (saturday, sunday) = ("2027-03-13", "2027-03-14")
  first = each((sunday, "N1,00:30,01:50,A,B"), (saturday, "N1,24:30,25:50,A,B"))
  second = each((sunday, "R1,03:00,04:00,A,B"), (saturday, "R1,27:00,28:00,A,B"))
  expect clash_over_weekend(first.0, first.1, second.0, second.1)
}

// Gives D1 a piece on that day, as an award or as a duty.
fn give_piece(date: Str, times: Str, is_duty: Bool) {
  if not is_duty { return save_day(date, [award_for("N1,{times}", :confirmed)]) }
  io.make_folders("roster")
  io.save("roster/{date}.csv", "driver,start,end,from,to\nD1,{times}\n")
}

fn open_with_rest(date: Str, rest_minutes: Limit) -> Book {
  terms = terms_of(30, rosters.load("roster", day(date)), Limits { rest_minutes })
  Ledger.lock("ledger", day(date)).open_book(terms)
}

test "rest loses the hour that the clocks skip, and doesn't gain the one that they repeat" {
  Env.vars["TZ"] = "EST5EDT,M3.2.0,M11.1.0"
  (saturday, sunday, rest) =
    each(("2027-03-13", "2027-03-14", 540), ("2027-11-06", "2027-11-07", 600))
  late = (saturday, "14:00,22:00,A,B")
  early = (sunday, "08:00,12:00,A,B")
  (held, wanted) = each((late, early), (early, late))
  give_piece(held.0, held.1, is_duty: each(false, true))
  expect open_with_rest(wanted.0, 601).breach(run("R1,{wanted.1}"), code("D1"))?.minutes == rest
}

test "the longest rest reaches the third day away when the clocks go forward" {
  Env.vars["TZ"] = "EST5EDT,M3.2.0,M11.1.0"
  give_piece("2027-03-12", "46:00,47:59,A,B", is_duty: each(false, true))
  expect open_with_rest("2027-03-15", 1440).breach(run("R1,00:00,01:00,A,B"), code("D1"))?.minutes
    == 1381
}

// The ways to read a timetable: as if the clocks never changed, as what they show, or as the time
// that has passed since 12 hours before noon.
type Reading = as_written | by_the_clock | elapsed

fn Reading.moment(self, local_zone: zone.Zone, date: time.Date, minute: Int) -> Moment {
  written = date.start_of_day() + 1m * minute
  match self {
    :as_written => written
    :elapsed => Reading.by_the_clock.moment(local_zone, date, 12 * 60) - 12h + 1m * minute
    :by_the_clock => match local_zone.to_moment(zone.Zone.new_utc().to_local(written)) {
      :unique(moment) | :ambiguous(moment, _) => moment
      :skipped(earlier, _) => local_zone.next_change(earlier) else panic("the clocks jump here")
    }
  }
}

// A run of 20 minutes, from A to B.
data NightRun { date: time.Date, start: Int }

// Picks one that starts between 21:00 and 06:00, in either of the night's two service days.
fn NightRun.draw(edit rng: random.Rng, saturday: time.Date) -> NightRun {
  start = 21 * 60 + 10 * rng.below(54) + rng.below(2)
  if start < 1440 or rng.below(2) == 0 { return NightRun { date: saturday, start } }
  NightRun { date: saturday.plus_days(1) else panic("Sunday comes next"), start: start - 1440 }
}

fn NightRun.row(self, id: Str) -> Text {
  "{id},{runs.ClockTime { minute: @start }},{runs.ClockTime { minute: @start + 20 }},A,B"
}

// The trip back to A takes 30 minutes.
fn NightRun.can_precede(self, next: NightRun, local_zone: zone.Zone) -> Bool {
  Reading.all.all(reading => {
    back = reading.moment(local_zone, @date, @start + 20) + 30m
    back <= reading.moment(local_zone, next.date, next.start)
  })
}

test "around any change of the clocks, a driver gets two runs only if they fit by every reading" (
  seed: u32,
) {
  (rule, saturday) = each(
    ("EST5EDT,M3.2.0,M11.1.0", "2027-03-13"),
    ("EST5EDT,M3.2.0,M11.1.0", "2027-11-06"),
    ("CST5CDT,M3.2.0/0,M11.1.0/1", "2027-03-13"),            // Havana skips midnight.
    ("<-02>2<-01>,M3.5.0/-1,M10.5.0/0", "2027-03-27"),       // Nuuk skips Saturday's last hour.
    ("<+1030>-10:30<+11>-11,M10.1.0,M4.1.0", "2027-10-02"),  // Lord Howe skips half an hour.
  )
  Env.vars["TZ"] = rule
  local_zone = zone.local(rule)

  var rng = random.new(seed)
  held = NightRun.draw(edit rng, day(saturday))
  give_piece("{held.date}", held.row("N1").trim_prefix("N1,"), is_duty: each(false, true))
  for _ in 0..10 {
    wanted = NightRun.draw(edit rng, day(saturday))
    fits = held.can_precede(wanted, local_zone) or wanted.can_precede(held, local_zone)
    book = open_with_rest("{wanted.date}", 30)
    wanted_run = run(wanted.row("R1"))
    clash = book.clash(wanted_run, crew("SOUTH D1 B2"))
    expect (clash is none and book.duty_in_the_way(wanted_run, code("D1")) is none) == fits

    // A rest of 30 minutes is measured as the trip is, but only between service days.
    is_rested = book.short_rest(wanted_run.piece(), code("D1")) is none
    expect is_rested == (fits or wanted.date == held.date)
  }
}
