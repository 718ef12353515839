// What a garage's word does to its awards.
part of book

// What a garage can say about an award. `withdraw` is the withdrawal of the bid behind it.
pub type Answer = confirm | refuse(Text) | withdraw

// What became of an answer. Only the first two change its award.
pub type Receipt =
  | recorded
  // It came too late to be acted on, so the award is left for the dispatcher to settle.
  | flagged
  | given_back
  | earlier_session
  | no_such_award

// Whether an award still has its run.
type Hold = held | given_back

// Which session made an award.
type Origin = this_session | earlier_session

// What becomes of a garage's answer to its own award, and the award's new status, if it gets one.
table effect_of(hold: Hold, origin: Origin, answer: Answer) -> (Receipt, Status?) {
  :held       | :this_session    | :confirm        => (:recorded, :confirmed)
  :held       | :this_session    | :refuse(reason) => (:recorded, :refused(reason))
  // A withdrawal may have crossed with the award, which the garage could still go on to confirm.
  :held       | :this_session    | :withdraw       => (:recorded, :withdrawn)
  // These two are changes of mind.
  :held       | :earlier_session | :refuse(_)      => (:flagged, :refused_late)
  :given_back | _                | :confirm        => (:flagged, :disputed)
  // Anything else is ignored.
  :given_back | :this_session    | _               => (:given_back, none)
  _           | :earlier_session | _               => (:earlier_session, none)
}

// Records what a garage said about one of the day's awards.
pub fn Book.record_answer(edit self, number: Int, garage: Code, answer: Answer) -> Receipt {
  spec was = old @awards
  claim differ_only_in_status(was, @awards)

  // Only a garage's own word about an award changes it.
  claim every at in 0..@awards.size {
    @awards[at] == was[at] or (at == number - 1 and was[at].crew.garage == garage)
  }

  // Only a refusal that's acted on frees a driver or a bus, or gives any time back, and only to the
  // award's own.
  claim every run: Run, crew: Crew {
    if result is not :recorded
        or answer is not :refuse(_)
        or not crew.shares_with(was[number - 1].crew) {
      @could_take(run, crew) == (old self).could_take(run, crew)
    }
  } by {
    same_holds_give_same_pieces(was, @awards, crew.driver)
    prove @has_hours_for(run, crew.driver, []) == (old self).has_hours_for(run, crew.driver, [])
  }

  // A garage that answers an award of its own is heard.
  claim (result is :no_such_award) == not @has_awarded_in_any_session(number, garage)
  claim if @has_awarded_in_any_session(number, garage) {
    (before, status) = (was[number - 1], @awards[number - 1].status)
    if before.is_held() and number > @inherited {
      result is :recorded and match answer {
        :confirm => status is :confirmed
        :refuse(_) => status is :refused(_)
        :withdraw => status is :withdrawn
      }
    } else if not before.is_held() and answer is :confirm {
      result is :flagged and status is :disputed
    } else if before.is_held() and answer is :refuse(_) {
      result is :flagged and status is :refused_late
    } else {
      result is not :recorded | :flagged and status == before.status
    }
  }

  if not 1 <= number <= @awards.size { return :no_such_award }
  award = @awards[number - 1]
  if award.crew.garage != garage { return :no_such_award }

  hold: Hold = if award.is_held() { :held } else { :given_back }
  origin: Origin = if number > @inherited { :this_session } else { :earlier_session }
  (receipt, change) = effect_of(hold, origin, answer)
  if change is some(status) { @set_status(number, status) }
  receipt
}

// The garage may have refused an award, and there's no telling which.
pub fn Book.flag_possible_refusal(edit self, garage: Code) {
  spec was = old @awards
  claim has_flagged_possible_refusal(was, @awards, garage)

  // That frees no driver or bus.
  claim every run: Run, crew: Crew {
    @could_take(run, crew) == (old self).could_take(run, crew)
  } by {
    same_holds_give_same_pieces(was, @awards, crew.driver)
    prove @has_hours_for(run, crew.driver, []) == (old self).has_hours_for(run, crew.driver, [])
  }

  for done, at in @held {
    invariant @awards.size == was.size and every i, award in was {
      @awards[i] == if @held[..done].has(i) { after_possible_refusal(award, garage) } else { award }
    }

    edit award = @awards[at]
    if award.status is :confirmed and award.crew.garage == garage {
      award.status = :possibly_refused
    }
  }

  proof holding_no_more_keeps_limits(@terms, was, @awards)
}

spec fn after_possible_refusal(award: Award, garage: Code) -> Award {
  is_its_cover = award.crew.garage == garage and award.status is :confirmed
  if is_its_cover { Award { ..award, status: :possibly_refused } } else { award }
}

// Whether each of the garage's confirmed awards is now possibly refused, and nothing else has
// changed.
pub spec fn has_flagged_possible_refusal(was: [Award], now: [Award], garage: Code) -> Bool {
  now.size == was.size
    and every at, award in was { now[at] == after_possible_refusal(award, garage) }
}

pub spec fn keeps_refusals_and_disputes(was: [Award], now: [Award]) -> Bool {
  now.size >= was.size and every at, award in was {
    (award.could_cover() or not now[at].could_cover())
      and (award.status is not :disputed or now[at].status is :disputed)
  }
}
