// Whether a run fits the limits on its driver's work, spread and rest.
part of book

// The driver's held awards among these, through any garage.
pub spec fn pieces_in(all: [Award], driver: Code) -> [Piece] {
  all
    .filter(award => award.is_held() and award.crew.driver == driver)
    .map(award => award.run.piece())
}

// The driver's pieces on this day, if the awards in `more` were made too.
pub spec fn Book.pieces_with(self, more: [Award], driver: Code) -> [Piece] {
  @terms.roster.pieces(driver) + pieces_in(@awards, driver) + pieces_in(more, driver)
}

// Returns the driver's duties and held awards on this day.
pub fn Book.pieces(self, driver: Code) -> List<Piece> {
  claim result == @pieces_with([], driver)

  proof held_positions_give_pieces(@awards, @held, driver)
  own = @held.filter(at => @awards[at].crew.driver == driver)
  @terms.roster.pieces(driver) + own.map(at => @awards[at].run.piece())
}

// Whether the driver's work and spread leave room for the run, once the awards in `more` are made.
pub spec fn Book.has_hours_for(self, run: Run, driver: Code, more: [Award]) -> Bool {
  opaque

  @terms.limits.allow(@pieces_with(more, driver) + [run.piece()])
}

// Whether the piece is far enough from all that the driver has on other service days.
pub spec fn Book.has_rest_around(self, piece: Piece, driver: Code) -> Bool {
  least = @terms.limits.rest_minutes else return true
  (every near in @neighbors {
    if near.award.is_held() and near.award.crew.driver == driver {
      @terms.travel.leaves_rest(piece, near.award.run.piece(), near.offset, least)
    }
  })
    and every duty in @terms.roster.duties(driver) {
      duty.day is none or @terms.travel.leaves_rest(piece, duty.run.piece(), duty.offset, least)
    }
}

// Returns the shortest rest around one of this day's pieces, if that's too short.
pub fn Book.short_rest(self, piece: Piece, driver: Code) -> Breach? {
  claim (result is none) == @has_rest_around(piece, driver)

  limit = try @terms.limits.rest_minutes
  var shortest: Int = limit
  for near in @neighbors {
    if near.award.crew.driver == driver and near.award.is_held() {
      shortest =
        min(shortest, @terms.travel.rest_between(piece, near.award.run.piece(), near.offset))
    }
  }

  for duty in @terms.roster.duties(driver) {
    if duty.day is not none {
      shortest = min(shortest, @terms.travel.rest_between(piece, duty.run.piece(), duty.offset))
    }
  }

  if shortest < limit { Breach { rule: :rest, minutes: shortest, limit } } else { none }
}

// Returns the first limit that the driver would break by doing the run.
pub fn Book.breach(self, run: Run, driver: Code) -> Breach? {
  claim (result is none)
    == (@has_hours_for(run, driver, []) and @has_rest_around(run.piece(), driver))

  // This saves going through the awards for every bid.
  if @terms.limits == Limits {} { return none }
  @terms.limits.breaches(@pieces(driver) + [run.piece()]).first()
    else @short_rest(run.piece(), driver)
}
