// Which run is awarded next, and to which bid. This only proposes awards, and the book decides.
import ./awards { Award, Bid, Crew }
import ./book { Book, awards_use_up_hours, leaves_free }
import ./codes { Code }
import ./limits { Limits }
import ./runs { Piece, Run }
import ./travel { Travel }

// An open run, and the bids that could win it now.
pub type Contest { pub readonly run: Run, pub readonly bids: List<Bid>, options: Size }
  claim @options == options_in(@bids)

pub fn Contest.new(take run: Run, take bids: List<Bid>) -> Contest {
  Contest { run, options: count_options(bids), bids }
}

// One driver who's offered with five buses is still one option, since they all go if the driver
// does. The same goes for one bus with five drivers.
spec fn options_in(bids: [Bid]) -> Int {
  drivers = SpecSet.of(bids.map(bid => bid.crew.driver))
  buses = SpecSet.of(bids.map(bid => bid.crew.bus))
  min(drivers.size(), buses.size())
}

fn count_options(bids: [Bid]) -> Size {
  claim result == options_in(bids)

  var drivers = Set<Code>(), buses = Set<Code>()
  for at, bid in bids {
    invariant is_set_of(drivers, bids[..at].map(seen => seen.crew.driver))
    invariant is_set_of(buses, bids[..at].map(seen => seen.crew.bus))

    drivers.add(bid.crew.driver)
    buses.add(bid.crew.bus)
  }

  min(drivers.size, buses.size)
}

spec fn is_set_of(set: Set<Code>, listed: [Code]) -> Bool {
  set.size == SpecSet.of(listed).size() and every code: Code { set.has(code) == listed.has(code) }
}

// Returns the position of the run with the fewest options. A tie goes to the one that starts first.
fn most_urgent(contests: [Contest]) -> Size? {
  claim (result is none) == contests.is_empty()
  claim if result is some(at) {
    at < contests.size
      and every other in contests { options_in(contests[at].bids) <= options_in(other.bids) }
  }

  contests.find_min_by(contest => (contest.options, contest.run.start.minute, contest.run.id))
}

// A tie goes by the codes, so that it never depends on which garage was quicker.
fn cheapest(bids: [Bid]) -> Bid? {
  claim (result is none) == bids.is_empty()
  claim if result is some(best) {
    bids.has(best) and every other in bids {
      best.price.overtime + best.price.empty_travel
        <= other.price.overtime + other.price.empty_travel
    }
  }

  bids.min_by(bid => (bid.price.total(), bid.crew))
}

fn Contest.drop_bids_blocked_by(edit self, award: Award, travel: Travel) {
  proved require award.is_held()

  claim @run == old @run
  claim @bids == (old @bids).filter(bid => leaves_free(travel, award, @run, bid.crew, 0))

  if travel.allows_both(@run, award.run) { return }
  count_before = @bids.size
  @bids.retain(bid => not bid.crew.shares_with(award.crew))
  if @bids.size < count_before { @options = count_options(@bids) }
}

// `pieces` has all that the driver would have on the day, without this run.
fn Contest.drop_bids_over_limits(edit self, driver: Code, pieces: [Piece], limits: Limits) {
  claim @run == old @run
  claim @bids
    == (old @bids).filter(bid => bid.crew.driver != driver or limits.allow(pieces + [@run.piece()]))

  if limits.breaches(pieces + [@run.piece()]).is_empty() { return }
  count_before = @bids.size
  @bids.retain(bid => bid.crew.driver != driver)
  if @bids.size < count_before { @options = count_options(@bids) }
}

// The bids that could still win, once these awards have been made.
pub spec fn Contest.bids_after(self, made: [Award], book: Book) -> [Bid] {
  claim every bid in result { @bids.has(bid) }
  claim every bid in @bids {
    if book.has_hours_for(@run, bid.crew.driver, []) {
      result.has(bid)
        == (book.has_hours_for(@run, bid.crew.driver, made) and every award in made {
          award.run.id != @run.id and leaves_free(book.terms.travel, award, @run, bid.crew, 0)
        })
    }
  }

  last = made.last() else return @bids
  if last.run.id == @run.id { return [] }
  prove every driver: Code {
    (if book.has_hours_for(@run, driver, made) {
      book.has_hours_for(@run, driver, made[..made.size - 1])
    })
      and (driver == last.crew.driver
        or book.has_hours_for(@run, driver, made)
          == book.has_hours_for(@run, driver, made[..made.size - 1]))
  } by {
    awards_use_up_hours(book, @run, driver, made)
  }

  @bids_after(made[..made.size - 1], book)
    .filter(bid => leaves_free(book.terms.travel, last, @run, bid.crew, 0))
    .filter(
      bid => bid.crew.driver != last.crew.driver or book.has_hours_for(@run, last.crew.driver, made)
    )
}

// Whether the award is for the run, and goes to the cheapest of the bids, at that bid's price.
spec fn goes_to_cheapest(award: Award, run: Run, bids: [Bid]) -> Bool {
  award.run == run
    and bids.has(Bid { crew: award.crew, price: award.price })
    and every bid in bids {
      award.price.overtime + award.price.empty_travel <= bid.price.overtime + bid.price.empty_travel
    }
}

// Whether the award may come after those in `made`: no run that can still be awarded has fewer
// options, and no bid that's left for it is cheaper.
spec fn may_come_next(award: Award, made: [Award], contests: [Contest], book: Book) -> Bool {
  any contest in contests {
    bids = contest.bids_after(made, book)
    goes_to_cheapest(award, contest.run, bids) and every other in contests {
      rivals = other.bids_after(made, book)
      rivals.is_empty() or options_in(bids) <= options_in(rivals)
    }
  }
}

// Whether the awards go fewest options first, each to its cheapest bid, until no bid is left.
pub spec fn is_ranked(made: [Award], contests: [Contest], book: Book) -> Bool {
  (every at in 0..made.size { may_come_next(made[at], made[..at], contests, book) })
    and every contest in contests { contest.bids_after(made, book).is_empty() }
}

// So each of the awards fits with all that come before it.
pub proof fn ranked_award_fits(made: [Award], contests: [Contest], book: Book, at: Int) {
  require is_ranked(made, contests, book), 0 <= at < made.size
  require every contest in contests {
    every bid in contest.bids { book.has_hours_for(contest.run, bid.crew.driver, []) }
  }

  spec award = made[at]
  claim book.has_hours_for(award.run, award.crew.driver, made[..at])
  claim every earlier in made[..at] {
    earlier.run.id != award.run.id
      and leaves_free(book.terms.travel, earlier, award.run, award.crew, 0)
  }

  prove may_come_next(award, made[..at], contests, book)
}

// Returns awards that don't clash with each other, or add up to too much for a driver, in the order
// that they were chosen. The options are counted again after each one.
pub fn propose(take contests: List<Contest>, book: Book) -> List<Award> {
  proved require contests.all_distinct(contest => contest.run.id)

  claim is_ranked(result, old contests, book)
  claim every award in result { award.status is :unanswered }

  // `waiting` has each of the contests that are left, as it was at the start.
  spec all = contests
  spec var waiting = contests
  var proposed = List<Award>()
  while most_urgent(contests) is some(at) {
    invariant waiting.size == contests.size and waiting.all_distinct(each => each.run.id)
    invariant every i in 0..contests.size {
      all.has(waiting[i])
        and contests[i].run == waiting[i].run
        and contests[i].bids == waiting[i].bids_after(proposed, book)
    }

    invariant every each in all {
      waiting.has(each) or each.bids_after(proposed, book).is_empty()
    }

    invariant every award in proposed { award.status is :unanswered }
    invariant every i in 0..proposed.size { may_come_next(proposed[i], proposed[..i], all, book) }

    // A run that has left `contests` has no bids, so the fewest options here are the fewest of all.
    spec chosen = waiting[at]
    prove every other in all {
      rivals = other.bids_after(proposed, book)
      rivals.is_empty() or options_in(chosen.bids_after(proposed, book)) <= options_in(rivals)
    }

    spec waiting = waiting.with_item_at(at, waiting[waiting.size - 1])[..waiting.size - 1]

    contest = contests.swap_remove(at)
    winner = cheapest(contest.bids) else continue
    award = Award { run: contest.run, crew: winner.crew, price: winner.price }
    proposed.push(award)
    driver = award.crew.driver
    pieces = book.pieces(driver)
      + proposed.filter(each => each.crew.driver == driver).map(each => each.run.piece())
    prove pieces == book.pieces_with(proposed, driver)
    spec before = proposed[..proposed.size - 1]
    for done, edit other in contests {
      invariant contests.size == waiting.size and every i in 0..contests.size {
        contests[i].run == waiting[i].run
          and contests[i].bids
            == waiting[i].bids_after(if i < done { proposed } else { before }, book)
      }

      other.drop_bids_blocked_by(award, book.terms.travel)
      other.drop_bids_over_limits(driver, pieces, book.terms.limits)
      prove book.has_hours_for(other.run, driver, proposed)
        == book.terms.limits.allow(pieces + [other.run.piece()])
      prove other.bids == waiting[done].bids_after(proposed, book)
    }
  }

  proposed
}
