// The saved awards, in a file for each service day. They're what keeps a second session, or one
// after a crash, from giving away what a garage already holds.
import error
import io
import json { Json }
import system
import time
import zone
import ./awards { Award }
import ./book { Book, Neighbor, Terms }
import ./calendar { DayOffset, NearbyDay, nearby_days, skipped_near }
import ./codes { Code }
import ./day_files
import ./limits { Limit }
import ./runs { Run }
import ./travel { Travel }

data SavedDay { awards: List<Award> }

SavedDay is Json { is_saved = true }

fn file_of(folder: Path, day: time.Date) -> Path { "{folder}/{day}.json" }

fn text_of(all: [Award]) -> Text {
  claim awards_in(result) == all

  "{json.pretty(json.encode(SavedDay { awards: copy all }))}\n"
}

fn awards_in(contents: [u8]) -> List<Award> { json.decode_saved<SavedDay>(contents).awards }

// This needs no lock, since a save replaces the whole file at once.
pub fn read_awards(folder: Path, day: time.Date) -> List<Award> {
  // Only an absent file counts as an empty day, and never a link that leads nowhere.
  claim if succeeds {
    (day_files.was_found_absent(folder, file_of(folder, day)) and result.is_empty())
      or any io.read(file, _) returned contents {
        file == file_of(folder, day) and awards_in(contents) returns saved and saved == result
      }
  }

  file = file_of(folder, day)
  if day_files.is_absent(folder, file) { return [] }
  contents = io.read(file)
  awards_in(contents) catch e { fail error.other("{file.display()} is damaged: {e}") }
}

// The right to change one day's awards. It holds the lock on all days, since their runs can clash.
pub unique type Ledger { folder: Path, pub readonly day: time.Date, lock: io.Lock }

// Long enough for another dispatcher's `confirm` or `release`, but not for a whole session.
const lock_wait = 2s

pub fn Ledger.lock(folder: Path, day: time.Date) -> Ledger {
  io.make_folders(folder)
  lock = io.lock("{folder}/", lock_wait) catch io.Error { reason: :busy, .. } {
    fail error.other("another cover is at work on this desk, so try again when it has finished")
  }

  Ledger { folder, day, lock }
}

pub fn Ledger.open_book(self, take terms: Terms) -> Book {
  claim if succeeds {
    any read_book(folder, day) returned opened {
      folder == @folder and day == @day and identical(result, opened)
    }
  }

  claim if succeeds { is_opened_on(result, old terms) }

  read_book(@folder, @day, terms)
}

// Without the lock, a book is only good for looking at.
pub fn read_book(folder: Path, day: time.Date, take terms: Terms) -> Book {
  claim if succeeds { is_opened_on(result, old terms) }
  claim if succeeds {
    last skipped_near(_, near) returned skipped
      and near == day
      and skipped == result.terms.travel.skipped
  }

  claim if succeeds { read_awards(folder, day) returned result.awards }
  claim if succeeds { has_read_nearby_days(folder, day, result.neighbors) }

  local_zone = zone.local(system.time_zone())
  terms_today = Terms { ..terms, travel: terms.travel.skipping(skipped_near(local_zone, day)) }
  Book.open(read_awards(folder, day), neighbors(folder, day, local_zone), terms_today)
    else fail error.other("{file_of(folder, day).display()} is damaged: a run is held twice")
}

// Whether the book has no new awards yet, and goes by these trips, duties and limits.
spec fn is_opened_on(opened: Book, terms: Terms) -> Bool {
  opened.inherited == opened.awards.size
    and opened.terms.travel.has_same_trips(terms.travel)
    and identical(opened.terms.roster, terms.roster)
    and opened.terms.limits == terms.limits
}

// When this returns, the awards will survive a power cut.
pub fn Ledger.save(self, all: [Award]) {
  claim if succeeds {
    last io.save(file, contents, is_durable) returned _
      and file == file_of(@folder, @day)
      and contents == text_of(all).bytes
      and is_durable
  }

  io.save(file_of(@folder, @day), text_of(all))
}

// Where a garage's planner writes its errors.
pub fn Ledger.log_of(self, garage: Code) -> Path { "{@folder}/{@day}.{garage}.log" }

// Whether each of the calendar's nearby days has been read, and `found` has every award that's held
// there, at each of that day's offsets.
spec fn has_read_nearby_days(folder: Path, today: time.Date, found: [Neighbor]) -> Bool {
  any nearby_days(_, from) returned days {
    from == today and every near in days { has_read_day(folder, near, found) }
  }
}

spec fn has_read_day(folder: Path, near: NearbyDay, found: [Neighbor]) -> Bool {
  any read_awards(place, day) returned saved {
    place == folder and day == near.day and has_held_awards(found, near, saved)
  }
}

spec fn has_held_awards(found: [Neighbor], near: NearbyDay, saved: [Award]) -> Bool {
  every offset in near.offsets {
    every award in saved {
      if award.is_held() { found.has(Neighbor { day: near.day, offset, award }) }
    }
  }
}

// No run can clash with one that's four days away, or leave too little rest before it, even if the
// clocks lose most of a day in between.
pub proof fn farther_days_cannot_clash(travel: Travel, a: Run, b: Run, offset: DayOffset) {
  require offset > 3 * 24 * 60 or offset < -3 * 24 * 60
  require if travel.skipped is some(skipped) { skipped.to - skipped.from <= 24 * 60 }

  claim travel.leaves_time(a, b, offset)
  claim every limit: Limit { travel.leaves_rest(a.piece(), b.piece(), offset, limit) }
}

fn neighbors(folder: Path, today: time.Date, local_zone: zone.Zone) -> List<Neighbor> {
  claim if succeeds { has_read_nearby_days(folder, today, result) }

  var found = List<Neighbor>()
  days = nearby_days(local_zone, today)
  for at, near in days {
    invariant every done in days[..at] { has_read_day(folder, done, found) }

    found.append(held_on(near, read_awards(folder, near.day)))
  }

  found
}

fn held_on(near: NearbyDay, saved: [Award]) -> List<Neighbor> {
  claim every offset in near.offsets {
    every award in saved {
      result.has(Neighbor { day: near.day, offset, award }) == award.is_held()
    }
  }

  held = saved.filter(award => award.is_held())
  near.offsets.flat_map(offset => held.map(award => Neighbor { day: near.day, offset, award }))
}
