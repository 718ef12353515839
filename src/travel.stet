// How long it takes to get from the end of one run to the start of another.
import json { Json }
import ./codes { Code }
import ./runs { Run }

pub const longest_trip_minutes = 24 * 60

pub type TripMinutes = Int where 0 <= it <= longest_trip_minutes

pub data Trip is Json { from: Code, to: Code, minutes: TripMinutes }

pub type Travel { listed: Map<Code, Map<Code, TripMinutes>>, unlisted: TripMinutes }

// `unlisted` is the time between any two places that `trips` doesn't mention.
pub fn Travel.new(trips: [Trip], unlisted: TripMinutes) -> Travel {
  var listed = Map<Code, Map<Code, TripMinutes>>()
  for trip in trips {
    // If a trip is listed twice, the longer time is the safe one.
    edit minutes = listed.get_or_insert(trip.from, Map()).get_or_insert(trip.to, trip.minutes)
    minutes = max(minutes, trip.minutes)
  }

  Travel { listed, unlisted }
}

// A trip takes as long in both directions, unless both are listed.
pub fn Travel.minutes(self, from: Code, to: Code) -> TripMinutes {
  @listed_minutes(from, to)
    else @listed_minutes(to, from)
    else if from == to { 0 } else { @unlisted }
}

fn Travel.listed_minutes(self, from: Code, to: Code) -> TripMinutes? {
  (try @listed.get(from)).get(to)
}

// How many minutes after one service day's 00:00 another's comes.
pub type DayOffset = i32

// Whether one driver or one bus could do both runs, in either order. `offset` is how far the second
// run's service day is ahead of the first's.
pub fn Travel.allows_both(self, first: Run, second: Run, offset: DayOffset = 0) -> Bool {
  (start, end) = (second.start.minute + offset, second.end.minute + offset)
  if first.end.minute <= start {
    first.end.minute + @minutes(first.to, second.from) <= start
  } else {
    end <= first.start.minute and end + @minutes(second.to, first.from) <= first.start.minute
  }
}
