// How nearby service days lie against each other, and where the clocks change between them.
import time
import zone

pub const minutes_in_day = 24 * 60

// How many minutes after one service day's 00:00 another's comes.
pub type DayOffset = i32

// The times that the clocks jump over as they go forward, in minutes from the service day's 00:00.
pub data SkippedTime { from: i32, to: i32 } where from < to

// A run can end nearly two days after its service day begins, and travel or rest can take a third.
const days_in_reach = 3

// Timetables differ on how they write the night that the clocks change. So a day beyond that night
// has two offsets, by the clock and then by the time that elapses, and a run has to fit with each.
pub data NearbyDay { day: time.Date, offsets: List<DayOffset> }

// Returns the days whose runs and duties can reach today's, in order of date.
pub fn nearby_days(local_zone: zone.Zone, today: time.Date) -> List<NearbyDay> {
  claim every days_ahead in -3..4 { lists_day(result, today, days_ahead) }

  var found = List<NearbyDay>()
  for days_ahead in -days_in_reach..=days_in_reach {
    invariant every done in -3..days_ahead { lists_day(found, today, done) }

    if days_ahead == 0 { continue }
    day = today.plus_days(days_ahead) else continue  // The calendar ends there.
    var offsets: List<DayOffset> = [DayOffset(days_ahead * minutes_in_day)]
    offsets.push_unique(elapsed_minutes(local_zone, today, day))
    found.push(NearbyDay { day, offsets })
  }

  found
}

// Whether `found` has that day, both by the clock and by the time that elapses.
spec fn lists_day(found: [NearbyDay], today: time.Date, days_ahead: Int) -> Bool {
  if days_ahead != 0 and today.plus_days(days_ahead) is some(day) {
    any elapsed_minutes(_, from, to) returned elapsed {
      from == today and to == day and any near in found {
        near.day == day
          and (any offset in near.offsets { offset == days_ahead * 1440 })
          and near.offsets.has(elapsed)
      }
    }
  }
}

// A day is an hour shorter when the clocks go forward, and an hour longer when they go back.
fn elapsed_minutes(local_zone: zone.Zone, from: time.Date, to: time.Date) -> DayOffset {
  clock_change = utc_offset_minutes(local_zone, to) - utc_offset_minutes(local_zone, from)
  DayOffset(time.days_between(from, to) * minutes_in_day - clock_change)
}

// At about noon, which is well clear of any change of the clocks.
fn utc_offset_minutes(local_zone: zone.Zone, day: time.Date) -> Int {
  local_zone.offset_at(local_zone.start_of_day(day) + 12h).seconds / 60
}

// Finds where the clocks go forward, if they do while a run of this day or a nearby one could be
// on.
pub fn skipped_near(local_zone: zone.Zone, day: time.Date) -> SkippedTime? {
  midnight = local_zone.start_of_day(day)
  var moment = midnight - 24h * days_in_reach
  while local_zone.next_change(moment) is some(change)
      and change < midnight + 24h * (days_in_reach + 2) {
    jump = (local_zone.offset_at(change).seconds - local_zone.offset_at(moment).seconds) / 60
    if jump > 0 {
      shown = local_zone.to_local(change)
      to = time.days_between(day, shown.date) * minutes_in_day
        + shown.time.ms_since_midnight() / 60_000
      return SkippedTime { from: i32(to - jump), to: i32(to) }
    }

    moment = change
  }

  none
}
