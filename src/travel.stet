// How long it takes to get from the end of one run to the start of another.
import json { Json }
import ./calendar { DayOffset, SkippedTime, minutes_in_day }
import ./codes { Code }
import ./runs { Piece, Run }

pub const longest_trip_minutes = 24 * 60

pub type TripMinutes = Int where 0 <= it <= longest_trip_minutes

pub data Trip is Json { from: Code, to: Code, minutes: TripMinutes }

pub type Travel {
  listed: Map<Code, Map<Code, TripMinutes>>,
  unlisted: TripMinutes,
  pub readonly skipped: SkippedTime? = none,
}

// `unlisted` is the time between any two places that `trips` doesn't mention.
pub fn Travel.new(trips: [Trip], unlisted: TripMinutes) -> Travel {
  claim result.follows(trips, unlisted)

  // Nobody is given less time for a trip than any row of the table says.
  claim every trip in trips { result.minutes(trip.from, trip.to) >= trip.minutes }

  var listed = Map<Code, Map<Code, TripMinutes>>()
  for at, trip in trips {
    invariant every from: Code, to: Code {
      if listed.get(from) is some(row) and row.get(to) is some(longest) {
        is_longest_listed(trips[..at], from, to, longest)
      } else {
        not is_listed(trips[..at], from, to)
      }
    }

    // If a trip is listed twice, the longer time is the safe one.
    edit minutes = listed.get_or_insert(trip.from, Map()).get_or_insert(trip.to, trip.minutes)
    minutes = max(minutes, trip.minutes)
  }

  Travel { listed, unlisted }
}

// The same trips, on a day when nobody can travel during `skipped`.
pub fn Travel.skipping(take self, skipped: SkippedTime?) -> Travel {
  claim result.has_same_trips(old self) and result.skipped == skipped

  Travel { ..self, skipped }
}

pub spec fn Travel.has_same_trips(self, other: Travel) -> Bool {
  identical(@listed, other.listed) and @unlisted == other.unlisted
}

// Whether every trip takes the time that the dispatcher's table gives it.
pub spec fn Travel.follows(self, trips: [Trip], unlisted: Int) -> Bool {
  every from: Code, to: Code {
    if is_listed(trips, from, to) {
      is_longest_listed(trips, from, to, @minutes(from, to))
    } else if is_listed(trips, to, from) {
      is_longest_listed(trips, to, from, @minutes(from, to))
    } else {
      @minutes(from, to) == if from == to { 0 } else { unlisted }
    }
  }
}

spec fn is_listed(trips: [Trip], from: Code, to: Code) -> Bool {
  any trip in trips { trip.from == from and trip.to == to }
}

spec fn is_longest_listed(trips: [Trip], from: Code, to: Code, minutes: Int) -> Bool {
  (any trip in trips {
    trip.from == from and trip.to == to and trip.minutes == minutes
  })
    and every trip in trips {
      trip.from != from or trip.to != to or trip.minutes <= minutes
    }
}

// A trip takes as long in both directions, unless both are listed.
pub fn Travel.minutes(self, from: Code, to: Code) -> TripMinutes {
  @listed_minutes(from, to)
    else @listed_minutes(to, from)
    else if from == to { 0 } else { @unlisted }
}

fn Travel.listed_minutes(self, from: Code, to: Code) -> TripMinutes? {
  (try @listed.get(from)).get(to)
}

// How many of the minutes between two runs never happen. An offset that isn't whole days has
// allowed for the change of the clocks already.
fn Travel.minutes_lost(self, end: Int, start: Int, offset: DayOffset) -> Int {
  claim 0 <= result <= if @skipped is some(skipped) { skipped.to - skipped.from } else { 0 }

  skipped = @skipped else return 0
  if offset % minutes_in_day != 0 { return 0 }
  max(start.clamp(skipped.from, skipped.to) - end.clamp(skipped.from, skipped.to), 0)
}

// Whether one of the runs ends soon enough to get to the start of the other.
pub spec fn Travel.leaves_time(self, a: Run, b: Run, offset: DayOffset) -> Bool {
  (start, end) = (b.start.minute + offset, b.end.minute + offset)
  a.end.minute + @minutes(a.to, b.from) + @minutes_lost(a.end.minute, start, offset) <= start
    or end + @minutes(b.to, a.from) + @minutes_lost(end, a.start.minute, offset) <= a.start.minute
}

// Whether one driver or one bus could do both runs, in either order. `offset` is how far the second
// run's service day is ahead of the first's.
pub fn Travel.allows_both(self, first: Run, second: Run, offset: DayOffset = 0) -> Bool {
  claim result == @leaves_time(first, second, offset)

  (start, end) = (second.start.minute + offset, second.end.minute + offset)
  if first.end.minute <= start {
    lost = @minutes_lost(first.end.minute, start, offset)
    first.end.minute + @minutes(first.to, second.from) + lost <= start
  } else if end <= first.start.minute {
    lost = @minutes_lost(end, first.start.minute, offset)
    end + @minutes(second.to, first.from) + lost <= first.start.minute
  } else {
    false
  }
}

// Whether one of the pieces ends at least this many minutes before the other starts.
pub spec fn Travel.leaves_rest(self, a: Piece, b: Piece, offset: DayOffset, minutes: Int) -> Bool {
  (start, end) = (b.start.minute + offset, b.end.minute + offset)
  a.end.minute + minutes + @minutes_lost(a.end.minute, start, offset) <= start
    or end + minutes + @minutes_lost(end, a.start.minute, offset) <= a.start.minute
}

// The minutes between two pieces, in either order. It's negative if they overlap.
pub fn Travel.rest_between(self, first: Piece, second: Piece, offset: DayOffset) -> Int {
  claim @leaves_rest(first, second, offset, result)
  claim not @leaves_rest(first, second, offset, result + 1)

  (start, end) = (second.start.minute + offset, second.end.minute + offset)
  max(
    start - first.end.minute - @minutes_lost(first.end.minute, start, offset),
    first.start.minute - end - @minutes_lost(end, first.start.minute, offset),
  )
}
