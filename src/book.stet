// The book of one service day's awards. Every award is made and changed here, so the rules that are
// claimed here hold whatever the rest of the program does.
part proofs/book

import time
import ./awards { Award, Crew, Price, Status }
import ./calendar { DayOffset }
import ./codes { Code }
import ./limits { Breach, Limits }
import ./rosters { Duty, Roster }
import ./runs { Piece, Run }
import ./travel { Travel }

// What a new award is judged by, besides the other awards.
pub data Terms { travel: Travel, roster: Roster, limits: Limits }

// An award of a nearby service day, whose run may reach into this one.
pub data Neighbor { day: time.Date, offset: DayOffset, award: Award }

// Awards are known to garages and to the dispatcher by their number, which counts from 1 each day.
pub type Book {
  pub readonly awards: List<Award>,
  // How many of the awards are from earlier sessions, whose travel times may have been different.
  pub readonly inherited: Size,
  pub readonly neighbors: List<Neighbor>,
  pub readonly terms: Terms,
  // The positions of the awards that are held. Every bid is checked against those, and a garage
  // that keeps refusing can leave thousands of others.
  held: List<Int>,
}
  claim @inherited <= @awards.size
  claim every at in @held { 0 <= at < @awards.size and @awards[at].is_held() }
  claim every at, award in @awards { @held.has(at) or not award.is_held() }
  claim every i in 0..@held.size {
    every j in 0..i { @held[j] < @held[i] }
  }

  // Only an earlier session's award is refused after its session.
  claim every at in @inherited..@awards.size { @awards[at].status is not :refused_late }

  // No run is in the hands of two garages.
  claim has_one_holder_per_run(@awards)

  // No driver or bus is awarded a run that it can't do along with another that it holds.
  claim every later in @inherited..@awards.size {
    every earlier in 0..later {
      can_stand_together(@terms.travel, @awards[later], @awards[earlier], 0)
    }
  }
  claim every later in @inherited..@awards.size {
    every neighbor in @neighbors {
      can_stand_together(@terms.travel, @awards[later], neighbor.award, neighbor.offset)
    }
  }

  // No driver is awarded a run that they can't do along with one of their duties.
  claim every later in @inherited..@awards.size {
    award = @awards[later]
    every duty in @terms.roster.duties(award.crew.driver) {
      @terms.travel.leaves_time(award.run, duty.run, duty.offset)
    }
  }

  // A driver who holds a new award is within the limits on work and spread.
  claim every later in @inherited..@awards.size {
    award = @awards[later]
    if award.is_held() { @terms.limits.allow(@pieces_with([], award.crew.driver)) }
  }

  // Each new award leaves its driver enough rest on both sides.
  claim every later in @inherited..@awards.size {
    @has_rest_around(@awards[later].run.piece(), @awards[later].crew.driver)
  }

  // Nothing gets around those rules by changing what the awards are judged against.
  claim every method { @has_same_basis(old self) }

pub spec fn Book.has_same_basis(self, other: Book) -> Bool {
  @inherited == other.inherited and @neighbors == other.neighbors and identical(@terms, other.terms)
}

fn has_one_holder_per_run(all: [Award]) -> Bool {
  every later in 0..all.size {
    not all[later].is_held() or every earlier in 0..later {
      not all[earlier].is_held() or all[earlier].run.id != all[later].run.id
    }
  }
}

spec fn can_stand_together(travel: Travel, a: Award, b: Award, offset: DayOffset) -> Bool {
  if a.is_held() and b.is_held() and (a.crew.driver == b.crew.driver or a.crew.bus == b.crew.bus) {
    travel.leaves_time(a.run, b.run, offset)
  }
}

// What the rule above is for, said without the travel table: nobody is on two runs at one moment.
pub proof fn nobody_is_in_two_places(book: Book, later: Int, earlier: Int, minute: Int) {
  require book.inherited <= later < book.awards.size, 0 <= earlier < later

  spec (a, b) = (book.awards[later], book.awards[earlier])

  require a.is_held(), b.is_held()
  require a.run.start.minute <= minute < a.run.end.minute,
    b.run.start.minute <= minute < b.run.end.minute

  claim a.crew.driver != b.crew.driver and a.crew.bus != b.crew.bus
}

// Nor is anybody on a run at a moment when they're on duty.
pub proof fn nobody_leaves_a_duty(book: Book, at: Int, duty: Duty, minute: Int) {
  require book.inherited <= at < book.awards.size

  spec (run, crew) = (book.awards[at].run, book.awards[at].crew)

  require book.terms.roster.duties(crew.driver).has(duty),
    run.start.minute <= minute < run.end.minute

  claim not duty.run.start.minute <= minute - duty.offset < duty.run.end.minute
}

// Nor do a driver's runs add up to more than the limit on work, whichever garages hold them.
pub proof fn nobody_is_overworked(book: Book, at: Int) {
  require book.inherited <= at < book.awards.size, book.awards[at].is_held()

  spec driver = book.awards[at].crew.driver
  spec duties = book.terms.roster.duties(driver).filter(duty => duty.day is none)
  spec won = book.awards.filter(award => award.is_held() and award.crew.driver == driver)
  claim if book.terms.limits.work_minutes is some(most) {
    duties.sum(duty => duty.run.end.minute - duty.run.start.minute)
        + won.sum(award => award.run.end.minute - award.run.start.minute)
      <= most
  }

  spec (rostered, awarded) = (book.terms.roster.pieces(driver), pieces_in(book.awards, driver))
  prove book.terms.limits.allow(rostered + awarded)
  prove limits.work_in(rostered + awarded) == limits.work_in(rostered) + limits.work_in(awarded)

  // The duties' pieces are as long as the duties.
  prove limits.work_in(rostered) == duties.sum(duty => duty.run.end.minute - duty.run.start.minute)

  // And likewise for the awards.
  prove limits.work_in(awarded) == won.sum(award => award.run.end.minute - award.run.start.minute)
}

// Nor does anybody start a run too soon after last night's, or finish too close to tomorrow's.
pub proof fn nobody_is_short_of_sleep(
  book: Book,
  at: Int,
  near: Neighbor,
  minute: Int,
  other: Int,
) {
  require book.inherited <= at < book.awards.size, book.neighbors.has(near), near.award.is_held()

  spec (a, b) = (book.awards[at], near.award)

  require a.crew.driver == b.crew.driver
  require a.run.start.minute <= minute <= a.run.end.minute,
    b.run.start.minute <= other - near.offset <= b.run.end.minute

  claim if book.terms.limits.rest_minutes is some(least) {
    minute - other >= least or other - minute >= least
  }
}

// The first rule, said without the helper that `Book.open` runs.
pub proof fn no_run_is_held_twice(book: Book, first: Int, second: Int) {
  require 0 <= first < book.awards.size, 0 <= second < book.awards.size

  spec (a, b) = (book.awards[first], book.awards[second])
  claim if a.is_held() and b.is_held() and a.run.id == b.run.id { first == second }
}

// Returns none if two of the saved awards hold one run, which only a damaged ledger can have.
pub fn Book.open(
  take saved: List<Award>,
  take neighbors: List<Neighbor>,
  take terms: Terms,
) -> Book? {
  claim if result is some(book) {
    book.awards == old saved and book.inherited == book.awards.size
  }

  claim if result is some(book) {
    book.neighbors == old neighbors and identical(book.terms, old terms)
  }

  claim (result is not none) == has_one_holder_per_run(old saved)

  if not has_one_holder_per_run(saved) { return none }
  var held = List<Int>()
  for at, award in saved {
    if award.is_held() { held.push(at) }
  }

  Book { inherited: saved.size, awards: saved, neighbors, terms, held }
}

pub spec fn Book.holds(self, run: Code) -> Bool {
  any award in @awards { award.is_held() and award.run.id == run }
}

// Whether any of the day's sessions gave the garage an award with that number.
pub spec fn Book.has_awarded_in_any_session(self, number: Int, garage: Code) -> Bool {
  1 <= number <= @awards.size and @awards[number - 1].crew.garage == garage
}

// How many of this session's awards gave the run to the garage.
pub spec fn Book.times_awarded(self, run: Code, garage: Code) -> Int {
  @awards[@inherited..].count(award => award.run.id == run and award.crew.garage == garage)
}

// So for a run that's open, it's how many of them the garage has refused.
pub proof fn open_runs_were_given_back(book: Book, run: Code, garage: Code) {
  require not book.holds(run)

  claim book.times_awarded(run, garage) == book.awards[book.inherited..].count(award => {
    award.run.id == run and award.crew.garage == garage and not award.is_held()
  })
}

// Whether the crew could do the run along with all that its driver and its bus hold.
pub spec fn Book.has_room_for(self, run: Run, crew: Crew) -> Bool {
  (every award in @awards { leaves_free(@terms.travel, award, run, crew, 0) })
    and every near in @neighbors {
      leaves_free(@terms.travel, near.award, run, crew, near.offset)
    }
}

// Whether the crew could do the run, as far as this one award goes.
pub spec fn leaves_free(
  travel: Travel,
  award: Award,
  run: Run,
  crew: Crew,
  offset: DayOffset,
) -> Bool {
  if award.is_held() and (crew.driver == award.crew.driver or crew.bus == award.crew.bus) {
    travel.leaves_time(run, award.run, offset)
  }
}

// Returns the number of the award that holds the run.
pub fn Book.holder(self, run: Code) -> Int? {
  claim (result is not none) == @holds(run)

  (try @awards.find_where(award => award.is_held() and award.run.id == run)) + 1
}

// Whether `held` keeps the crew's driver or bus from doing the run.
pub fn blocks(travel: Travel, held: Award, run: Run, crew: Crew, offset: DayOffset = 0) -> Bool {
  held.is_held() and crew.shares_with(held.crew) and not travel.allows_both(run, held.run, offset)
}

// An award that's in the way of another. `day` is none for one of this book's own.
pub data Clash { award: Award, day: time.Date? }

pub fn Book.clash(self, run: Run, crew: Crew) -> Clash? {
  claim (result is none) == @has_room_for(run, crew)

  if @held.first_where(at => blocks(@terms.travel, @awards[at], run, crew)) is some(at) {
    return Clash { award: @awards[at], day: none }
  }

  near =
    try @neighbors.first_where(near => blocks(@terms.travel, near.award, run, crew, near.offset))
  Clash { award: near.award, day: near.day }
}

// Whether the driver could do the run along with all of their duties.
pub spec fn Book.is_off_duty_for(self, run: Run, driver: Code) -> Bool {
  every duty in @terms.roster.duties(driver) {
    @terms.travel.leaves_time(run, duty.run, duty.offset)
  }
}

// Returns the first of the driver's duties that keeps them from doing the run.
pub fn Book.duty_in_the_way(self, run: Run, driver: Code) -> read Duty? {
  claim (result is none) == @is_off_duty_for(run, driver)

  @terms.roster.duties(driver)
    .first_where(duty => not @terms.travel.allows_both(run, duty.run, duty.offset))
}

// The driver's held awards among these, through any garage.
pub spec fn pieces_in(all: [Award], driver: Code) -> [Piece] {
  all
    .filter(award => award.is_held() and award.crew.driver == driver)
    .map(award => award.run.piece())
}

// The driver's pieces on this day, if the awards in `more` were made too.
pub spec fn Book.pieces_with(self, more: [Award], driver: Code) -> [Piece] {
  @terms.roster.pieces(driver) + pieces_in(@awards, driver) + pieces_in(more, driver)
}

// Returns the driver's duties and held awards on this day.
pub fn Book.pieces(self, driver: Code) -> List<Piece> {
  claim result == @pieces_with([], driver)

  proof held_positions_give_pieces(@awards, @held, driver)
  own = @held.filter(at => @awards[at].crew.driver == driver)
  @terms.roster.pieces(driver) + own.map(at => @awards[at].run.piece())
}

// Whether the driver's work and spread leave room for the run, once the awards in `more` are made.
pub spec fn Book.has_hours_for(self, run: Run, driver: Code, more: [Award]) -> Bool {
  opaque

  @terms.limits.allow(@pieces_with(more, driver) + [run.piece()])
}

// Whether the piece is far enough from all that the driver has on other service days.
pub spec fn Book.has_rest_around(self, piece: Piece, driver: Code) -> Bool {
  least = @terms.limits.rest_minutes else return true
  (every near in @neighbors {
    if near.award.is_held() and near.award.crew.driver == driver {
      @terms.travel.leaves_rest(piece, near.award.run.piece(), near.offset, least)
    }
  })
    and every duty in @terms.roster.duties(driver) {
      duty.day is none or @terms.travel.leaves_rest(piece, duty.run.piece(), duty.offset, least)
    }
}

// Returns the shortest rest around one of this day's pieces, if that's too short.
pub fn Book.short_rest(self, piece: Piece, driver: Code) -> Breach? {
  claim (result is none) == @has_rest_around(piece, driver)

  limit = try @terms.limits.rest_minutes
  var shortest: Int = limit
  for near in @neighbors {
    if near.award.crew.driver == driver and near.award.is_held() {
      shortest =
        min(shortest, @terms.travel.rest_between(piece, near.award.run.piece(), near.offset))
    }
  }

  for duty in @terms.roster.duties(driver) {
    if duty.day is not none {
      shortest = min(shortest, @terms.travel.rest_between(piece, duty.run.piece(), duty.offset))
    }
  }

  if shortest < limit { Breach { rule: :rest, minutes: shortest, limit } } else { none }
}

// Returns the first limit that the driver would break by doing the run.
pub fn Book.breach(self, run: Run, driver: Code) -> Breach? {
  claim (result is none)
    == (@has_hours_for(run, driver, []) and @has_rest_around(run.piece(), driver))

  // This saves going through the awards for every bid.
  if @terms.limits == Limits {} { return none }
  @terms.limits.breaches(@pieces(driver) + [run.piece()]).first()
    else @short_rest(run.piece(), driver)
}

// Whether the crew could be awarded the run, if no garage holds it.
pub spec fn Book.could_take(self, run: Run, crew: Crew) -> Bool {
  @has_room_for(run, crew)
    and @is_off_duty_for(run, crew.driver)
    and @has_hours_for(run, crew.driver, [])
    and @has_rest_around(run.piece(), crew.driver)
}

pub fn Book.allows(self, run: Run, crew: Crew) -> Bool {
  claim result == @could_take(run, crew)

  @clash(run, crew) is none
    and @duty_in_the_way(run, crew.driver) is none
    and @breach(run, crew.driver) is none
}

// Awards the run, and returns the award's number. Returns none if the run is held already, or the
// driver or the bus can't do it.
pub fn Book.add(edit self, run: Run, crew: Crew, price: Price) -> Int? {
  claim (result is none) == ((old self).holds(run.id) or not (old self).could_take(run, crew))
  claim if result is some(number) {
    number == @awards.size and @awards == old @awards + [Award { run, crew, price }]
  } else {
    @awards == old @awards
  }

  claim every id: Code, garage: Code {
    is_added = result is not none and id == run.id and garage == crew.garage
    @times_awarded(id, garage)
      == (old self).times_awarded(id, garage) + if is_added { 1 } else { 0 }
  }

  // An award never makes room for another.
  claim every other: Run, rival: Crew {
    (old self).could_take(other, rival) or not @could_take(other, rival)
  } by {
    made_awards_use_same_hours(old self, @awards[(old @awards).size..], self)
  }

  if @holder(run.id) is not none or not @allows(run, crew) { return none }
  @held.push(@awards.size)
  @awards.push(Award { run, crew, price })
  @awards.size
}

// Like `add`, for a garage that has already said yes to the dispatcher.
pub fn Book.add_confirmed(edit self, run: Run, crew: Crew, price: Price) -> Int? {
  claim (result is none) == ((old self).holds(run.id) or not (old self).could_take(run, crew))
  claim if result is some(number) {
    number == @awards.size
      and @awards == old @awards + [Award { run, crew, price, status: :confirmed }]
  } else {
    @awards == old @awards
  }

  number = try @add(run, crew, price)
  spec unanswered = @awards
  @awards[number - 1].status = :confirmed
  proof holding_no_more_keeps_limits(@terms.limits, @terms.roster, unanswered, @awards)
  number
}

// What a garage can say about an award. `withdraw` is the withdrawal of the bid behind it.
pub type Answer = confirm | refuse(Text) | withdraw

// What became of an answer. Only the first two change its award.
pub type Receipt =
  | recorded
  // It came too late to be acted on, so the award is left for the dispatcher to settle.
  | flagged
  | given_back
  | earlier_session
  | no_such_award

// Records what a garage said about one of the day's awards.
pub fn Book.record_answer(edit self, number: Int, garage: Code, answer: Answer) -> Receipt {
  spec was = old @awards
  claim differ_only_in_status(was, @awards)

  // Only a garage's own word about an award changes it.
  claim every at in 0..@awards.size {
    @awards[at] == was[at] or (at == number - 1 and was[at].crew.garage == garage)
  }

  // Only a refusal that's acted on frees a driver or a bus, or gives any time back, and only to the
  // award's own.
  claim every run: Run, crew: Crew {
    if result is not :recorded
        or answer is not :refuse(_)
        or not crew.shares_with(was[number - 1].crew) {
      @could_take(run, crew) == (old self).could_take(run, crew)
    }
  } by {
    same_holds_give_same_pieces(was, @awards, crew.driver)
    prove @has_hours_for(run, crew.driver, []) == (old self).has_hours_for(run, crew.driver, [])
  }

  // A garage that answers an award of its own is heard.
  claim (result is :no_such_award) == not @has_awarded_in_any_session(number, garage)
  claim if @has_awarded_in_any_session(number, garage) {
    (before, status) = (was[number - 1], @awards[number - 1].status)
    if before.is_held() and number > @inherited {
      result is :recorded and match answer {
        :confirm => status is :confirmed
        :refuse(_) => status is :refused(_)
        :withdraw => status is :withdrawn
      }
    } else if not before.is_held() and answer is :confirm {
      result is :flagged and status is :disputed
    } else if before.is_held() and answer is :refuse(_) {
      result is :flagged and status is :refused_late
    } else {
      result is not :recorded | :flagged and status == before.status
    }
  }

  if not 1 <= number <= @awards.size { return :no_such_award }
  edit award = @awards[number - 1]
  if award.crew.garage != garage { return :no_such_award }
  if not award.is_held() and answer is :confirm {
    award.status = :disputed
    return :flagged
  }

  if number <= @inherited {
    if not award.is_held() or answer is not :refuse(_) { return :earlier_session }
    award.status = :refused_late
    return :flagged
  }

  if not award.is_held() { return :given_back }

  match answer {
    :confirm => award.status = :confirmed
    :refuse(reason) => award.status = :refused(reason)
    // A withdrawal may have crossed with the award, which the garage could still go on to confirm.
    :withdraw => award.status = :withdrawn
  }

  if not award.is_held() { @held.retain(at => at != number - 1) }
  proof holding_no_more_keeps_limits(@terms.limits, @terms.roster, was, @awards)
  :recorded
}

// The garage may have refused an award, and there's no telling which.
pub fn Book.flag_possible_refusal(edit self, garage: Code) {
  spec was = old @awards
  claim has_flagged_possible_refusal(was, @awards, garage)

  // That frees no driver or bus.
  claim every run: Run, crew: Crew {
    @could_take(run, crew) == (old self).could_take(run, crew)
  } by {
    same_holds_give_same_pieces(was, @awards, crew.driver)
    prove @has_hours_for(run, crew.driver, []) == (old self).has_hours_for(run, crew.driver, [])
  }

  for done, at in @held {
    invariant @awards.size == was.size and every i, award in was {
      @awards[i] == if @held[..done].has(i) { after_possible_refusal(award, garage) } else { award }
    }

    edit award = @awards[at]
    if award.status is :confirmed and award.crew.garage == garage {
      award.status = :possibly_refused
    }
  }

  proof holding_no_more_keeps_limits(@terms.limits, @terms.roster, was, @awards)
}

spec fn after_possible_refusal(award: Award, garage: Code) -> Award {
  is_its_cover = award.crew.garage == garage and award.status is :confirmed
  if is_its_cover { Award { ..award, status: :possibly_refused } } else { award }
}

// Whether each of the garage's confirmed awards is now possibly refused, and nothing else has
// changed.
pub spec fn has_flagged_possible_refusal(was: [Award], now: [Award], garage: Code) -> Bool {
  now.size == was.size
    and every at, award in was { now[at] == after_possible_refusal(award, garage) }
}

// What the dispatcher learned from the garage some other way, as by telephone.
pub type Ruling = confirm | release

// Why a ruling changed nothing.
pub type Rejection = no_such_award | given_back

pub fn Book.settle(edit self, number: Int, ruling: Ruling) -> Rejection? {
  claim differ_only_in_status(old @awards, @awards)
  claim every at in 0..@awards.size { at == number - 1 or @awards[at] == (old @awards)[at] }
  claim (result is none)
    == ((old @awards).get(number - 1) is some(named)
      and (named.is_held() or (named.status is :disputed and ruling is :release)))
  claim if result is none {
    @awards[number - 1].status
      == if ruling is :confirm { Status.confirmed } else { Status.released }
  } else {
    @awards == old @awards
  }

  if not 1 <= number <= @awards.size { return :no_such_award }
  edit award = @awards[number - 1]
  ends_dispute = award.status is :disputed and ruling is :release
  if not award.is_held() and not ends_dispute { return :given_back }
  award.status = match ruling {
    :confirm => :confirmed
    :release => :released
  }

  if not award.is_held() { @held.retain(at => at != number - 1) }
  proof holding_no_more_keeps_limits(@terms.limits, @terms.roster, old @awards, @awards)
  none
}

pub spec fn differ_only_in_status(was: [Award], now: [Award]) -> Bool {
  now.size == was.size and every at in 0..was.size {
    now[at].run == was[at].run and now[at].crew == was[at].crew and now[at].price == was[at].price
  }
}

pub spec fn keeps_refusals_and_disputes(was: [Award], now: [Award]) -> Bool {
  now.size >= was.size and every at, award in was {
    (award.could_cover() or not now[at].could_cover())
      and (award.status is not :disputed or now[at].status is :disputed)
  }
}
