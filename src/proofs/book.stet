// Lemmas about a driver's pieces, as awards are made and given back.
part of book

pub proof fn last_award_adds_its_piece(all: [Award], driver: Code) {
  require all.size > 0

  spec last = all[all.size - 1]
  spec earlier = pieces_in(all[..all.size - 1], driver)
  claim if last.is_held() and last.crew.driver == driver {
    pieces_in(all, driver) == earlier + [last.run.piece()]
  } else {
    pieces_in(all, driver) == earlier
  }
}

// Going through the positions of the held awards finds the same pieces as going through them all.
proof fn held_positions_give_pieces(all: [Award], held: [Int], driver: Code) {
  require every at in held { 0 <= at < all.size and all[at].is_held() }
  require every at, award in all { held.has(at) or not award.is_held() }
  require every i in 0..held.size {
    every j in 0..i { held[j] < held[i] }
  }

  claim held.filter(at => all[at].crew.driver == driver).map(at => all[at].run.piece())
    == pieces_in(all, driver)

  if all.last() is some(last) {
    spec earlier = all[..all.size - 1]
    last_award_adds_its_piece(all, driver)
    if last.is_held() {
      prove held.has(all.size - 1)
      prove held[held.size - 1] == all.size - 1
    }

    spec others = if last.is_held() { held[..held.size - 1] } else { held }
    held_positions_give_pieces(earlier, others, driver)
    spec own = others.filter(at => all[at].crew.driver == driver)
    prove own == others.filter(at => earlier[at].crew.driver == driver)
    prove held.filter(at => all[at].crew.driver == driver)
      == own + if last.is_held() and last.crew.driver == driver { [all.size - 1] } else { [] }
  }
}

// A change of status leaves a driver's pieces alone, unless it changes what they hold.
proof fn same_holds_give_same_pieces(was: [Award], now: [Award], driver: Code) {
  require differ_only_in_status(was, now)
  require every at in 0..was.size {
    was[at].crew.driver != driver or now[at].is_held() == was[at].is_held()
  }

  claim pieces_in(now, driver) == pieces_in(was, driver)

  if was.size > 0 {
    same_holds_give_same_pieces(was[..was.size - 1], now[..now.size - 1], driver)
  }
}

// A change of status adds to no driver's pieces, unless it makes an award held again.
proof fn holding_no_more_adds_no_piece(was: [Award], now: [Award], driver: Code) {
  require differ_only_in_status(was, now)
  require every at in 0..was.size { was[at].is_held() or not now[at].is_held() }

  claim limits.is_part_of(pieces_in(now, driver), pieces_in(was, driver))

  if was.size > 0 {
    last_award_adds_its_piece(was, driver)
    last_award_adds_its_piece(now, driver)
    holding_no_more_adds_no_piece(was[..was.size - 1], now[..now.size - 1], driver)
  }
}

// So it never takes a driver over a limit.
proof fn holding_no_more_keeps_limits(rules: Limits, roster: Roster, was: [Award], now: [Award]) {
  require differ_only_in_status(was, now)
  require every at in 0..was.size { was[at].is_held() or not now[at].is_held() }

  claim every driver: Code {
    if rules.allow(roster.pieces(driver) + pieces_in(was, driver)) {
      rules.allow(roster.pieces(driver) + pieces_in(now, driver))
    }
  } by {
    holding_no_more_adds_no_piece(was, now, driver)
    limits.less_is_allowed(
      rules,
      roster.pieces(driver) + pieces_in(now, driver),
      roster.pieces(driver) + pieces_in(was, driver),
    )
  }
}

// An award only uses up hours, and only its own driver's.
pub proof fn awards_use_up_hours(book: Book, run: Run, driver: Code, made: [Award]) {
  require made.size > 0

  spec earlier = made[..made.size - 1]
  claim if book.has_hours_for(run, driver, made) { book.has_hours_for(run, driver, earlier) }
  claim if made[made.size - 1].crew.driver != driver {
    book.has_hours_for(run, driver, made) == book.has_hours_for(run, driver, earlier)
  }

  prove pieces_in(made, driver)
    == pieces_in(earlier, driver) + pieces_in([made[made.size - 1]], driver)
  limits.less_is_allowed(
    book.terms.limits,
    book.pieces_with(earlier, driver) + [run.piece()],
    book.pieces_with(made, driver) + [run.piece()],
  )
}

// Awards count the same before they're made and after, and never give a driver more time.
pub proof fn made_awards_use_same_hours(was: Book, made: [Award], now: Book) {
  require now.has_same_basis(was), now.awards == was.awards + made

  claim every run: Run, driver: Code {
    now.has_hours_for(run, driver, []) == was.has_hours_for(run, driver, made)
  } by {
    prove now.pieces_with([], driver) == was.pieces_with(made, driver)
  }

  claim every run: Run, driver: Code {
    if was.has_hours_for(run, driver, made) { was.has_hours_for(run, driver, []) }
  } by {
    limits.less_is_allowed(
      was.terms.limits,
      was.pieces_with([], driver) + [run.piece()],
      was.pieces_with(made, driver) + [run.piece()],
    )
  }
}
