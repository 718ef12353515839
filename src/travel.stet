// How long it takes to get from the end of one run to the start of another.
import json { Json }
import ./codes { Code }
import ./runs { Run }

pub const longest_trip_minutes = 24 * 60

pub type TripMinutes = Int where 0 <= it <= longest_trip_minutes

pub data Trip is Json { from: Code, to: Code, minutes: TripMinutes }

pub type Travel { listed: Map<Code, Map<Code, TripMinutes>>, unlisted: TripMinutes }

// `unlisted` is the time between any two places that `trips` doesn't mention.
pub fn Travel.new(trips: [Trip], unlisted: TripMinutes) -> Travel {
  claim result.follows(trips, unlisted)

  // Nobody is given less time for a trip than any row of the table says.
  claim every trip in trips { result.minutes(trip.from, trip.to) >= trip.minutes }

  var listed = Map<Code, Map<Code, TripMinutes>>()
  for at, trip in trips {
    invariant every from: Code, to: Code {
      if listed.get(from) is some(row) and row.get(to) is some(longest) {
        is_longest_listed(trips[..at], from, to, longest)
      } else {
        not is_listed(trips[..at], from, to)
      }
    }

    // If a trip is listed twice, the longer time is the safe one.
    edit minutes = listed.get_or_insert(trip.from, Map()).get_or_insert(trip.to, trip.minutes)
    minutes = max(minutes, trip.minutes)
  }

  Travel { listed, unlisted }
}

// Whether every trip takes the time that the dispatcher's table gives it.
pub spec fn Travel.follows(self, trips: [Trip], unlisted: Int) -> Bool {
  every from: Code, to: Code {
    if is_listed(trips, from, to) {
      is_longest_listed(trips, from, to, @minutes(from, to))
    } else if is_listed(trips, to, from) {
      is_longest_listed(trips, to, from, @minutes(from, to))
    } else {
      @minutes(from, to) == if from == to { 0 } else { unlisted }
    }
  }
}

spec fn is_listed(trips: [Trip], from: Code, to: Code) -> Bool {
  any trip in trips { trip.from == from and trip.to == to }
}

spec fn is_longest_listed(trips: [Trip], from: Code, to: Code, minutes: Int) -> Bool {
  (any trip in trips {
    trip.from == from and trip.to == to and trip.minutes == minutes
  })
    and every trip in trips {
      trip.from != from or trip.to != to or trip.minutes <= minutes
    }
}

// A trip takes as long in both directions, unless both are listed.
pub fn Travel.minutes(self, from: Code, to: Code) -> TripMinutes {
  @listed_minutes(from, to)
    else @listed_minutes(to, from)
    else if from == to { 0 } else { @unlisted }
}

fn Travel.listed_minutes(self, from: Code, to: Code) -> TripMinutes? {
  (try @listed.get(from)).get(to)
}

// How many minutes after one service day's 00:00 another's comes.
pub type DayOffset = i32

// Whether one of the runs ends soon enough to get to the start of the other.
pub spec fn Travel.leaves_time(self, a: Run, b: Run, offset: Int) -> Bool {
  a.end.minute + @minutes(a.to, b.from) <= b.start.minute + offset
    or b.end.minute + offset + @minutes(b.to, a.from) <= a.start.minute
}

// Whether one driver or one bus could do both runs, in either order. `offset` is how far the second
// run's service day is ahead of the first's.
pub fn Travel.allows_both(self, first: Run, second: Run, offset: DayOffset = 0) -> Bool {
  claim result == @leaves_time(first, second, offset)

  (start, end) = (second.start.minute + offset, second.end.minute + offset)
  if first.end.minute <= start {
    first.end.minute + @minutes(first.to, second.from) <= start
  } else {
    end <= first.start.minute and end + @minutes(second.to, first.from) <= first.start.minute
  }
}
