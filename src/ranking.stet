// Which run is awarded next, and to which bid. This only proposes awards, and the book decides.
import ./awards { Award, Bid }
import ./codes { Code }
import ./runs { Run }
import ./travel { Travel }

// An open run, and the bids that could win it now.
pub type Contest { run: Run, bids: List<Bid>, options: Size }
  claim @options == count_options(@bids)

pub fn Contest.new(take run: Run, take bids: List<Bid>) -> Contest {
  Contest { run, options: count_options(bids), bids }
}

// One driver who's offered with five buses is still one option, since they all go if the driver
// does. The same goes for one bus with five drivers.
fn count_options(bids: [Bid]) -> Size {
  var drivers = Set<Code>(), buses = Set<Code>()
  for bid in bids {
    drivers.add(bid.crew.driver)
    buses.add(bid.crew.bus)
  }

  min(drivers.size, buses.size)
}

// Returns the position of the run with the fewest options. A tie goes to the one that starts first.
fn most_urgent(contests: [Contest]) -> Size? {
  claim (result is none) == contests.is_empty()
  claim if result is some(at) {
    at < contests.size and every other in contests {
      count_options(contests[at].bids) <= count_options(other.bids)
    }
  }

  contests.find_min_by(contest => (contest.options, contest.run.start.minute, contest.run.id))
}

// A tie goes by the codes, so that it never depends on which garage was quicker.
fn cheapest(bids: [Bid]) -> Bid? {
  claim (result is none) == bids.is_empty()
  claim if result is some(best) {
    bids.has(best) and every other in bids {
      best.price.overtime + best.price.empty_travel
        <= other.price.overtime + other.price.empty_travel
    }
  }

  bids.min_by(bid => (bid.price.total(), bid.crew))
}

fn Contest.drop_bids_blocked_by(edit self, award: Award, travel: Travel) {
  if travel.allows_both(@run, award.run) { return }
  count_before = @bids.size
  @bids.retain(bid => not bid.crew.shares_with(award.crew))
  if @bids.size < count_before { @options = count_options(@bids) }
}

// Returns awards that don't clash with each other, in the order that they were chosen. The options
// are counted again after each one.
pub fn propose(take contests: List<Contest>, travel: Travel) -> List<Award> {
  var proposed = List<Award>()
  while most_urgent(contests) is some(at) {
    contest = contests.swap_remove(at)
    winner = cheapest(contest.bids) else continue
    award = Award { run: contest.run, crew: winner.crew, price: winner.price }
    for edit other in contests { other.drop_bids_blocked_by(award, travel) }
    proposed.push(award)
  }

  proposed
}
