// Whether a run clashes with the awards of its driver or its bus, or with its driver's duties.
part of book

// Whether the crew could do the run along with all that its driver and its bus hold.
pub spec fn Book.has_room_for(self, run: Run, crew: Crew) -> Bool {
  (every award in @awards { leaves_free(@terms.travel, award, run, crew, 0) })
    and every near in @neighbors {
      leaves_free(@terms.travel, near.award, run, crew, near.offset)
    }
}

// Whether the crew could do the run, as far as this one award goes.
pub spec fn leaves_free(
  travel: Travel,
  award: Award,
  run: Run,
  crew: Crew,
  offset: DayOffset,
) -> Bool {
  if award.is_held() and (crew.driver == award.crew.driver or crew.bus == award.crew.bus) {
    travel.leaves_time(run, award.run, offset)
  }
}

// Whether `held` keeps the crew's driver or bus from doing the run.
pub fn blocks(travel: Travel, held: Award, run: Run, crew: Crew, offset: DayOffset = 0) -> Bool {
  held.is_held() and crew.shares_with(held.crew) and not travel.allows_both(run, held.run, offset)
}

// An award that's in the way of another. `day` is none for one of this book's own.
pub data Clash { award: Award, day: time.Date? }

pub fn Book.clash(self, run: Run, crew: Crew) -> Clash? {
  claim (result is none) == @has_room_for(run, crew)

  if @held.first_where(at => blocks(@terms.travel, @awards[at], run, crew)) is some(at) {
    return Clash { award: @awards[at], day: none }
  }

  near =
    try @neighbors.first_where(near => blocks(@terms.travel, near.award, run, crew, near.offset))
  Clash { award: near.award, day: near.day }
}

// Whether the driver could do the run along with all of their duties.
pub spec fn Book.is_off_duty_for(self, run: Run, driver: Code) -> Bool {
  every duty in @terms.roster.duties(driver) {
    @terms.travel.leaves_time(run, duty.run, duty.offset)
  }
}

// Returns the first of the driver's duties that keeps them from doing the run.
pub fn Book.duty_in_the_way(self, run: Run, driver: Code) -> read Duty? {
  claim (result is none) == @is_off_duty_for(run, driver)

  @terms.roster.duties(driver)
    .first_where(duty => not @terms.travel.allows_both(run, duty.run, duty.offset))
}
