// Bus runs, and the file that lists the uncovered ones.
import csv
import ./codes { Code }

// A timetable counts on past midnight, so 25:30 is half past one on the next morning.
pub const minutes_in_service_day = 48 * 60

pub type MinuteOfDay = Int where 0 <= it < minutes_in_service_day

pub data ClockTime { minute: MinuteOfDay }

pub ClockTime is Shown {
  fn text(self) -> Text { hours_and_minutes(@minute) }
}

pub fn hours_and_minutes(minutes: Int) -> Text {
  "{(minutes / 60).zero_pad(2)}:{(minutes % 60).zero_pad(2)}"
}

pub ClockTime is FromText {
  misfit = "must be a time from 00:00 to 47:59"

  fn read(text: Str) -> ClockTime? {
    (hours, some(minutes)) = text.trim().cut(':') else return none
    if hours.size > 2 or minutes.size != 2 { return none }
    hour = try u8.of(try hours.parse_digits(10))
    minute = try u8.of(try minutes.parse_digits(10))
    if minute >= 60 { return none }
    ClockTime { minute: try MinuteOfDay.of(Int(hour) * 60 + minute) }
  }
}

pub data Run { id: Code, start: ClockTime, end: ClockTime, from: Code, to: Code }
  where start.minute < end.minute, "must end after it starts (write 01:30 the next day as 25:30)"

Run is csv.Csv { id as "run" }

pub fn Run.hours(self) -> Text { "{@start}-{@end}" }

// The time that a run or a duty takes up in its driver's service day.
pub data Piece { start: ClockTime, end: ClockTime } where start.minute < end.minute

pub fn Run.piece(self) -> Piece { Piece { start: @start, end: @end } }

pub data ListedTwice { run: Code }

pub ListedTwice is Shown {
  fn text(self) -> Text { "run {@run} is listed twice" }
}

// Reads a CSV file with the columns run, start, end, from and to.
pub fn parse(text: Str) -> List<Run> {
  claim if succeeds { result.all_distinct(run => run.id) }
  claim if succeeds { csv.decode<Run>(text) returned result }

  runs = csv.decode<Run>(text, ',')
  var seen = Set<Code>()
  for run in runs {
    if not seen.add(run.id) { fail ListedTwice { run: run.id } }
  }

  runs
}
