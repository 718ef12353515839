// First the harms that the book's rules prevent, and then the lemmas that its proofs use.
part of book

// What the rule on clashes is for, said without the travel table: nobody is on two runs at once.
pub proof fn nobody_is_in_two_places(book: Book, later: Int, earlier: Int, minute: Int) {
  require book.inherited <= later < book.awards.size, 0 <= earlier < later

  spec (a, b) = (book.awards[later], book.awards[earlier])

  require a.is_held(), b.is_held()
  require a.run.start.minute <= minute < a.run.end.minute,
    b.run.start.minute <= minute < b.run.end.minute

  claim a.crew.driver != b.crew.driver and a.crew.bus != b.crew.bus
}

// Nor is anybody on a run at a moment when they're on duty.
pub proof fn nobody_leaves_a_duty(book: Book, at: Int, duty: Duty, minute: Int) {
  require book.inherited <= at < book.awards.size

  spec (run, crew) = (book.awards[at].run, book.awards[at].crew)

  require book.terms.roster.duties(crew.driver).has(duty),
    run.start.minute <= minute < run.end.minute

  claim not duty.run.start.minute <= minute - duty.offset < duty.run.end.minute
}

// Nor do a driver's runs add up to more than the limit on work, whichever garages hold them.
pub proof fn nobody_is_overworked(book: Book, at: Int) {
  require book.inherited <= at < book.awards.size, book.awards[at].is_held()

  spec driver = book.awards[at].crew.driver
  spec duties = book.terms.roster.duties(driver).filter(duty => duty.day is none)
  spec won = book.awards.filter(award => award.is_held() and award.crew.driver == driver)
  claim if book.terms.limits.work_minutes is some(most) {
    duties.sum(duty => duty.run.end.minute - duty.run.start.minute)
        + won.sum(award => award.run.end.minute - award.run.start.minute)
      <= most
  }

  spec (rostered, awarded) = (book.terms.roster.pieces(driver), pieces_in(book.awards, driver))
  prove book.terms.limits.allow(rostered + awarded)
  prove limits.work_in(rostered + awarded) == limits.work_in(rostered) + limits.work_in(awarded)

  // The duties' pieces are as long as the duties.
  prove limits.work_in(rostered) == duties.sum(duty => duty.run.end.minute - duty.run.start.minute)

  // And likewise for the awards.
  prove limits.work_in(awarded) == won.sum(award => award.run.end.minute - award.run.start.minute)
}

// Nor does anybody start a run too soon after last night's, or finish too close to tomorrow's.
pub proof fn nobody_is_short_of_sleep(
  book: Book,
  at: Int,
  near: Neighbor,
  minute: Int,
  other: Int,
) {
  require book.inherited <= at < book.awards.size, book.neighbors.has(near), near.award.is_held()

  spec (a, b) = (book.awards[at], near.award)

  require a.crew.driver == b.crew.driver
  require a.run.start.minute <= minute <= a.run.end.minute,
    b.run.start.minute <= other - near.offset <= b.run.end.minute

  claim if book.terms.limits.rest_minutes is some(least) {
    minute - other >= least or other - minute >= least
  }
}

// The rule of one garage for a run, said without the helper that `Book.open` runs.
pub proof fn no_run_is_held_twice(book: Book, first: Int, second: Int) {
  require 0 <= first < book.awards.size, 0 <= second < book.awards.size

  spec (a, b) = (book.awards[first], book.awards[second])
  claim if a.is_held() and b.is_held() and a.run.id == b.run.id { first == second }
}

// For a run that's open, the times that a garage was awarded it are the times that it refused.
pub proof fn open_runs_were_given_back(book: Book, run: Code, garage: Code) {
  require not book.holds(run)

  claim book.times_awarded(run, garage) == book.awards[book.inherited..].count(award => {
    award.run.id == run and award.crew.garage == garage and not award.is_held()
  })
}

pub proof fn last_award_adds_its_piece(all: [Award], driver: Code) {
  require all.size > 0

  spec last = all[all.size - 1]
  spec earlier = pieces_in(all[..all.size - 1], driver)
  claim if last.is_held() and last.crew.driver == driver {
    pieces_in(all, driver) == earlier + [last.run.piece()]
  } else {
    pieces_in(all, driver) == earlier
  }
}

// Going through the positions of the held awards finds the same pieces as going through them all.
proof fn held_positions_give_pieces(all: [Award], held: [Int], driver: Code) {
  require every at in held { 0 <= at < all.size and all[at].is_held() }
  require every at, award in all { held.has(at) or not award.is_held() }
  require every i in 0..held.size {
    every j in 0..i { held[j] < held[i] }
  }

  claim held.filter(at => all[at].crew.driver == driver).map(at => all[at].run.piece())
    == pieces_in(all, driver)

  if all.last() is some(last) {
    spec earlier = all[..all.size - 1]
    last_award_adds_its_piece(all, driver)
    if last.is_held() {
      prove held.has(all.size - 1)
      prove held[held.size - 1] == all.size - 1
    }

    spec others = if last.is_held() { held[..held.size - 1] } else { held }
    held_positions_give_pieces(earlier, others, driver)
    spec own = others.filter(at => all[at].crew.driver == driver)
    prove own == others.filter(at => earlier[at].crew.driver == driver)
    prove held.filter(at => all[at].crew.driver == driver)
      == own + if last.is_held() and last.crew.driver == driver { [all.size - 1] } else { [] }
  }
}

// A change of status leaves a driver's pieces alone, unless it changes what they hold.
proof fn same_holds_give_same_pieces(was: [Award], now: [Award], driver: Code) {
  require differ_only_in_status(was, now)
  require every at in 0..was.size {
    was[at].crew.driver != driver or now[at].is_held() == was[at].is_held()
  }

  claim pieces_in(now, driver) == pieces_in(was, driver)

  if was.size > 0 {
    same_holds_give_same_pieces(was[..was.size - 1], now[..now.size - 1], driver)
  }
}

// A change of status adds to no driver's pieces, unless it makes an award held again.
proof fn holding_no_more_adds_no_piece(was: [Award], now: [Award], driver: Code) {
  require differ_only_in_status(was, now)
  require every at in 0..was.size { was[at].is_held() or not now[at].is_held() }

  claim limits.is_part_of(pieces_in(now, driver), pieces_in(was, driver))

  if was.size > 0 {
    last_award_adds_its_piece(was, driver)
    last_award_adds_its_piece(now, driver)
    holding_no_more_adds_no_piece(was[..was.size - 1], now[..now.size - 1], driver)
  }
}

// So it never takes a driver over a limit.
proof fn holding_no_more_keeps_limits(terms: Terms, was: [Award], now: [Award]) {
  require differ_only_in_status(was, now)
  require every at in 0..was.size { was[at].is_held() or not now[at].is_held() }

  spec (rules, roster) = (terms.limits, terms.roster)
  claim every driver: Code {
    if rules.allow(roster.pieces(driver) + pieces_in(was, driver)) {
      rules.allow(roster.pieces(driver) + pieces_in(now, driver))
    }
  } by {
    holding_no_more_adds_no_piece(was, now, driver)

    // What the driver has now is part of what was allowed before.
    limits.less_is_allowed(
      rules,
      roster.pieces(driver) + pieces_in(now, driver),
      roster.pieces(driver) + pieces_in(was, driver),
    )
  }
}

// An award only uses up hours, and only its own driver's.
pub proof fn awards_use_up_hours(book: Book, run: Run, driver: Code, made: [Award]) {
  require made.size > 0

  spec earlier = made[..made.size - 1]
  claim if book.has_hours_for(run, driver, made) { book.has_hours_for(run, driver, earlier) }
  claim if made[made.size - 1].crew.driver != driver {
    book.has_hours_for(run, driver, made) == book.has_hours_for(run, driver, earlier)
  }

  prove pieces_in(made, driver)
    == pieces_in(earlier, driver) + pieces_in([made[made.size - 1]], driver)
  limits.less_is_allowed(
    book.terms.limits,
    book.pieces_with(earlier, driver) + [run.piece()],
    book.pieces_with(made, driver) + [run.piece()],
  )
}

// Awards count the same before they're made and after, and never give a driver more time.
pub proof fn made_awards_use_same_hours(was: Book, made: [Award], now: Book) {
  require now.has_same_basis(was), now.awards == was.awards + made

  claim every run: Run, driver: Code {
    now.has_hours_for(run, driver, []) == was.has_hours_for(run, driver, made)
  } by {
    prove now.pieces_with([], driver) == was.pieces_with(made, driver)
  }

  claim every run: Run, driver: Code {
    if was.has_hours_for(run, driver, made) { was.has_hours_for(run, driver, []) }
  } by {
    limits.less_is_allowed(
      was.terms.limits,
      was.pieces_with([], driver) + [run.piece()],
      was.pieces_with(made, driver) + [run.piece()],
    )
  }
}
