// The book of one service day's awards. Every award is made and changed in this module or its
// parts, so the rules that are claimed here hold whatever the rest of the program does.
part book/answers, book/clashes, book/driver_hours, book/rulings, proofs/book

import time
import ./awards { Award, Crew, Price, Status }
import ./calendar { DayOffset }
import ./codes { Code }
import ./limits { Breach, Limits }
import ./rosters { Duty, Roster }
import ./runs { Piece, Run }
import ./travel { Travel }

// What a new award is judged by, besides the other awards.
pub data Terms { travel: Travel, roster: Roster, limits: Limits }

// An award of a nearby service day, whose run may reach into this one.
pub data Neighbor { day: time.Date, offset: DayOffset, award: Award }

// Awards are known to garages and to the dispatcher by their number, which counts from 1 each day.
pub type Book {
  pub readonly awards: List<Award>,
  // How many of the awards are from earlier sessions, whose travel times may have been different.
  pub readonly inherited: Size,
  pub readonly neighbors: List<Neighbor>,
  pub readonly terms: Terms,
  // The positions of the awards that are held. Every bid is checked against those, and a garage
  // that keeps refusing can leave thousands of others.
  held: List<Int>,
}
  claim @inherited <= @awards.size
  claim every at in @held { 0 <= at < @awards.size and @awards[at].is_held() }
  claim every at, award in @awards { @held.has(at) or not award.is_held() }
  claim every i in 0..@held.size {
    every j in 0..i { @held[j] < @held[i] }
  }

  // Only an earlier session's award is refused after its session.
  claim every at in @inherited..@awards.size { @awards[at].status is not :refused_late }

  // No run is in the hands of two garages.
  claim has_one_holder_per_run(@awards)

  // No driver or bus is awarded a run that it can't do along with another that it holds.
  claim every later in @inherited..@awards.size {
    every earlier in 0..later {
      can_stand_together(@terms.travel, @awards[later], @awards[earlier], 0)
    }
  }
  claim every later in @inherited..@awards.size {
    every neighbor in @neighbors {
      can_stand_together(@terms.travel, @awards[later], neighbor.award, neighbor.offset)
    }
  }

  // No driver is awarded a run that they can't do along with one of their duties.
  claim every later in @inherited..@awards.size {
    award = @awards[later]
    every duty in @terms.roster.duties(award.crew.driver) {
      @terms.travel.leaves_time(award.run, duty.run, duty.offset)
    }
  }

  // A driver who holds a new award is within the limits on work and spread.
  claim every later in @inherited..@awards.size {
    award = @awards[later]
    if award.is_held() { @terms.limits.allow(@pieces_with([], award.crew.driver)) }
  }

  // Each new award leaves its driver enough rest on both sides.
  claim every later in @inherited..@awards.size {
    @has_rest_around(@awards[later].run.piece(), @awards[later].crew.driver)
  }

  // Nothing gets around those rules by changing what the awards are judged against.
  claim every method { @has_same_basis(old self) }

// Whether the books inherited as many awards, and judge new ones by the same nearby days and terms.
pub spec fn Book.has_same_basis(self, other: Book) -> Bool {
  @inherited == other.inherited and @neighbors == other.neighbors and identical(@terms, other.terms)
}

fn has_one_holder_per_run(all: [Award]) -> Bool {
  every later in 0..all.size {
    not all[later].is_held() or every earlier in 0..later {
      not all[earlier].is_held() or all[earlier].run.id != all[later].run.id
    }
  }
}

spec fn can_stand_together(travel: Travel, a: Award, b: Award, offset: DayOffset) -> Bool {
  if a.is_held() and b.is_held() and (a.crew.driver == b.crew.driver or a.crew.bus == b.crew.bus) {
    travel.leaves_time(a.run, b.run, offset)
  }
}

// Returns none if two of the saved awards hold one run, which only a damaged ledger can have.
pub fn Book.open(
  take saved: List<Award>,
  take neighbors: List<Neighbor>,
  take terms: Terms,
) -> Book? {
  claim if result is some(book) {
    book.awards == old saved and book.inherited == book.awards.size
  }

  claim if result is some(book) {
    book.neighbors == old neighbors and identical(book.terms, old terms)
  }

  claim (result is not none) == has_one_holder_per_run(old saved)

  if not has_one_holder_per_run(saved) { return none }
  var held = List<Int>()
  for at, award in saved {
    if award.is_held() { held.push(at) }
  }

  Book { inherited: saved.size, awards: saved, neighbors, terms, held }
}

pub spec fn Book.holds(self, run: Code) -> Bool {
  any award in @awards { award.is_held() and award.run.id == run }
}

// Returns the number of the award that holds the run.
pub fn Book.holder(self, run: Code) -> Int? {
  claim (result is not none) == @holds(run)

  (try @awards.find_where(award => award.is_held() and award.run.id == run)) + 1
}

// Whether any of the day's sessions gave the garage an award with that number.
pub spec fn Book.has_awarded_in_any_session(self, number: Int, garage: Code) -> Bool {
  1 <= number <= @awards.size and @awards[number - 1].crew.garage == garage
}

// How many of this session's awards gave the run to the garage.
pub spec fn Book.times_awarded(self, run: Code, garage: Code) -> Int {
  @awards[@inherited..].count(award => award.run.id == run and award.crew.garage == garage)
}

// Whether the crew could be awarded the run, if no garage holds it.
pub spec fn Book.could_take(self, run: Run, crew: Crew) -> Bool {
  @has_room_for(run, crew)
    and @is_off_duty_for(run, crew.driver)
    and @has_hours_for(run, crew.driver, [])
    and @has_rest_around(run.piece(), crew.driver)
}

pub fn Book.allows(self, run: Run, crew: Crew) -> Bool {
  claim result == @could_take(run, crew)

  @clash(run, crew) is none
    and @duty_in_the_way(run, crew.driver) is none
    and @breach(run, crew.driver) is none
}

// Awards the run, and returns the award's number. Returns none if the run is held already, or the
// driver or the bus can't do it.
pub fn Book.add(edit self, run: Run, crew: Crew, price: Price) -> Int? {
  claim (result is none) == ((old self).holds(run.id) or not (old self).could_take(run, crew))
  claim if result is some(number) {
    number == @awards.size and @awards == old @awards + [Award { run, crew, price }]
  } else {
    @awards == old @awards
  }

  claim every id: Code, garage: Code {
    is_added = result is not none and id == run.id and garage == crew.garage
    @times_awarded(id, garage)
      == (old self).times_awarded(id, garage) + if is_added { 1 } else { 0 }
  }

  // An award never makes room for another.
  claim every other: Run, rival: Crew {
    (old self).could_take(other, rival) or not @could_take(other, rival)
  } by {
    made_awards_use_same_hours(old self, @awards[(old @awards).size..], self)
  }

  if @holder(run.id) is not none or not @allows(run, crew) { return none }
  @held.push(@awards.size)
  @awards.push(Award { run, crew, price })
  @awards.size
}

// Like `add`, for a garage that has already said yes to the dispatcher.
pub fn Book.add_confirmed(edit self, run: Run, crew: Crew, price: Price) -> Int? {
  claim (result is none) == ((old self).holds(run.id) or not (old self).could_take(run, crew))
  claim if result is some(number) {
    number == @awards.size
      and @awards == old @awards + [Award { run, crew, price, status: :confirmed }]
  } else {
    @awards == old @awards
  }

  number = try @add(run, crew, price)
  @set_status(number, :confirmed)
  number
}

fn Book.set_status(edit self, number: Int, take status: Status) {
  proved require 1 <= number <= @awards.size
  proved require status is not :refused_late or number <= @inherited

  // An award that was given back is never held again, since another may have taken its place.
  proved require @awards[number - 1].is_held()
    or not Award { ..@awards[number - 1], status }.is_held()

  edit award = @awards[number - 1]
  was_held = award.is_held()
  award.status = status
  if was_held and not award.is_held() { @held.retain(at => at != number - 1) }
  proof holding_no_more_keeps_limits(@terms, old @awards, @awards)
}

pub spec fn differ_only_in_status(was: [Award], now: [Award]) -> Bool {
  now.size == was.size and every at in 0..was.size {
    now[at].run == was[at].run and now[at].crew == was[at].crew and now[at].price == was[at].price
  }
}
