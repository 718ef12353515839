// The drivers' regular duties, which are in a file for each service day.
import csv
import error
import io
import system
import time
import zone
import ./calendar { DayOffset, NearbyDay, nearby_days }
import ./codes { Code }
import ./day_files
import ./runs { ClockTime, Piece, Run }

data Row { driver: Code, start: ClockTime, end: ClockTime, from: Code, to: Code }
  where start.minute < end.minute, "must end after it starts (write 01:30 the next day as 25:30)"

Row is csv.Csv

// A duty takes up its driver as a run does. It has no code of its own, so it goes by the driver's.
fn Row.duty(self, day: time.Date?, offset: DayOffset) -> Duty {
  run = Run { id: @driver, start: @start, end: @end, from: @from, to: @to }
  Duty { driver: @driver, run, day, offset }
}

// `day` is none for a duty of the roster's own day, and `offset` is then 0.
pub data Duty { driver: Code, run: Run, day: time.Date?, offset: DayOffset }

// The duties of one service day and those near it. They're kept by driver, since every bid is
// checked against them.
pub type Roster { by_driver: Map<Code, List<Duty>> }

pub fn Roster.new(duties: [Duty]) -> Roster {
  claim every driver: Code {
    result.duties(driver) == duties.filter(duty => duty.driver == driver)
  }

  var by_driver = Map<Code, List<Duty>>()
  for duty in duties { by_driver.get_or_insert(duty.driver, []).push(duty) }
  Roster { by_driver }
}

pub fn Roster.drivers(self) -> List<Code> { @by_driver.keys() }

pub fn Roster.duties(self, driver: Code) -> [Duty] {
  if @by_driver.get(driver) is some(found) { found } else { [] }
}

// The driver's duties on the roster's own day.
pub fn Roster.pieces(self, driver: Code) -> List<Piece> {
  @duties(driver).filter(duty => duty.day is none).map(duty => duty.run.piece())
}

fn file_of(folder: Path, day: time.Date) -> Path { "{folder}/{day}.csv" }

fn read_rows(folder: Path, day: time.Date) -> List<Row> {
  // A day has no roster only if it's absent, and never because of a link that leads nowhere.
  claim if succeeds {
    (day_files.was_found_absent(folder, file_of(folder, day)) and result.is_empty())
      or any io.read_text(file, _) returned text {
        file == file_of(folder, day) and csv.decode<Row>(text) returned result
      }
  }

  file = file_of(folder, day)
  if day_files.is_absent(folder, file) { return [] }
  text = io.read_text(file)
  csv.decode<Row>(text, ',') catch e { fail error.other("{file.display()}: {e}") }
}

pub fn load(folder: Path, day: time.Date) -> Roster {
  claim if succeeds {
    any read_duties(place, today) returned duties {
      place == folder and today == day and Roster.new(duties) returned result
    }
  }

  Roster(read_duties(folder, day))
}

// Whether the day's roster has been read, and its rows are just the duties that count as its own.
spec fn has_read_own_day(folder: Path, today: time.Date, found: [Duty]) -> Bool {
  any read_rows(place, day) returned rows {
    place == folder
      and day == today
      and found.filter(duty => duty.day is none) == rows.map(row => row.duty(none, 0))
  }
}

// Whether a nearby day's roster has been read, and `found` has each row at each of its offsets.
spec fn has_read_day(folder: Path, near: NearbyDay, found: [Duty]) -> Bool {
  any read_rows(place, day) returned rows {
    place == folder and day == near.day and has_rows(found, near, rows)
  }
}

spec fn has_rows(found: [Duty], near: NearbyDay, rows: [Row]) -> Bool {
  every row in rows {
    every offset in near.offsets { found.has(row.duty(near.day, offset)) }
  }
}

// Reads the day's own roster, and then the nearby ones by date. A gap's reason depends on that
// order.
fn read_duties(folder: Path, day: time.Date) -> List<Duty> {
  claim if succeeds { has_read_own_day(folder, day, result) }
  claim if succeeds {
    any nearby_days(_, from) returned days {
      from == day and every near in days { has_read_day(folder, near, result) }
    }
  }

  var duties = read_rows(folder, day).map(row => row.duty(none, 0))
  days = nearby_days(zone.local(system.time_zone()), day)
  for at, near in days {
    invariant every done in days[..at] { has_read_day(folder, done, duties) }

    duties.append(duties_on(near, read_rows(folder, near.day)))
  }

  duties
}

fn duties_on(near: NearbyDay, rows: [Row]) -> List<Duty> {
  claim every duty in result { duty.day == near.day }
  claim has_rows(result, near, rows)

  var duties = List<Duty>()
  for row in rows {
    for offset in near.offsets { duties.push(row.duty(near.day, offset)) }
  }

  duties
}
