// One session of bidding and awarding. It uses no ports: the caller passes in what the garages say,
// and the time since the call for bids went out.
import ./awards { Award, Bid, Crew, Price }
import ./book { Answer, Book }
import ./codes { Code }
import ./protocol { Message }
import ./ranking { Contest }
import ./runs { Run }

// Only an open bid can win, and it wins at most once.
pub type Standing = open | late | withdrawn | awarded(number: Int)

pub data Entry { price: Price, standing: Standing }

// A run that was offered, and every bid for it.
pub data Lot {
  run: Run,
  bids: Map<Crew, Entry> = Map(),
  // How many times each garage has been awarded the run.
  times_awarded: Map<Code, Int> = Map(),
}

// For one garage and one run, in a session. A garage that offered a sick driver with ten buses
// would otherwise be asked ten times.
pub const max_times_awarded = 3

// This is for a run that's open, so every award of it has been refused.
pub fn Lot.has_given_up_on(self, garage: Code) -> Bool {
  (@times_awarded.get(garage) else 0) >= max_times_awarded
}

// Why a line from a planner was ignored.
pub type Mistake =
  | unreadable(why: Text)
  | not_offered(run: Code)
  | too_many_bids
  | no_such_bid(run: Code)
  | no_such_award(number: Int)
  | earlier_award(number: Int)

// For each garage, so that a planner that's stuck in a loop can't fill the memory.
pub const max_bids = 100_000

pub data Garage {
  bids_kept: Int = 0,
  has_finished_bidding: Bool = false,
  // How its planner ended, if that was before the session did.
  ending: Text? = none,
  // It has let an award's deadline pass, and has answered none since.
  is_silent: Bool = false,
  mistakes: Int = 0,
  first_mistake: Mistake? = none,
  is_log_cut: Bool = false,
}

pub data Timing { bid_time: Duration, answer_time: Duration }

// Something that may let a bid win, though the last round of awards left none that could.
type Opening =
  | first_round
  // The run is open again, and the driver and the bus are free.
  | refusal(run: Code, Crew)
  | end_of_silence(garage: Code)

fn Opening.may_help(self, run: Code, crew: Crew) -> Bool {
  match self {
    :first_round => true
    :refusal(reopened, freed) => crew.shares_with(freed) or run == reopened
    :end_of_silence(garage) => crew.garage == garage
  }
}

pub type Auction {
  pub readonly book: Book,
  pub readonly lots: Map<Code, Lot>,
  pub readonly garages: Map<Code, Garage>,
  pub readonly timing: Timing,
  pub readonly is_bidding: Bool = true,
  // When the answer to each award is due, for those that are still being waited for.
  answers_due: Map<Int, Duration> = Map(),
  // Those since the last round. A round judges only the bids that they may help, since a garage
  // that keeps refusing can start thousands of rounds.
  openings: List<Opening> = [:first_round],
}
  claim @garages.size > 0
  claim every id, lot in @lots { lot.run.id == id }
  claim every award in @book.awards {
    if award.is_held() and @offered(award.run.id) is some(run) { award.run == run }
  }

  // Every bid is from one of the auction's garages.
  claim every run: Code, crew: Crew { @entry(run, crew) is none or @garages.has(crew.garage) }

  // No garage has more than 100,000 bids kept.
  claim every name, garage in @garages {
    garage.bids_kept == @bids_from(name) and @bids_from(name) <= 100_000
  }

  // Nothing is awarded until the bidding has closed.
  claim if @is_bidding { @book.awards.size == @book.inherited }

  // This session's awards and the bids that won them name each other.
  claim every at in @book.inherited..@book.awards.size {
    award = @book.awards[at]
    @entry(award.run.id, award.crew) is some(won)
      and won.standing is :awarded(number)
      and number == at + 1
  }
  claim every run: Code, crew: Crew {
    if @entry(run, crew) is some(won) and won.standing is :awarded(number) {
      @book.inherited < number <= @book.awards.size
        and @book.awards[number - 1].run.id == run
        and @book.awards[number - 1].crew == crew
    }
  }

  // No garage is awarded the same run more than three times.
  claim every run: Code, garage: Code { @book.times_awarded(run, garage) <= 3 }
  claim every run: Code, garage: Code {
    if @lots.get(run) is some(lot) {
      (lot.times_awarded.get(garage) else 0) == @book.times_awarded(run, garage)
    }
  }

  // Going by the openings never passes over a bid that could win.
  claim if @is_bidding { @openings.has(:first_round) }
  claim every run: Code, crew: Crew {
    if @could_win(run, crew) { @has_opening_for(run, crew) }
  }

  // Time, silence, an ignored line and a planner's exit never change an award.
  claim every method except [
    hear,
    withdraw_bid,
    answer,
    flag_possible_refusal,
    make_awards,
    accept,
  ] { @book.awards == (old self).book.awards }

  // Nothing but a garage's message opens a bid.
  claim every method except [hear, add_bid] {
    every run: Code, crew: Crew {
      (old self).has_open_bid(run, crew) or not @has_open_bid(run, crew)
    }
  }

  // Nothing but a garage's message or an award takes one away.
  claim every method except [hear, add_bid, withdraw_bid, make_awards, accept] {
    identical(@lots, old @lots)
  }

  // The runs, and what their awards are judged against, stay as they were given.
  claim every method {
    @offers_same_runs(old self) and @book.has_same_basis(old @book)
  }

  // A garage is passed over only once its planner has ended, or has missed a deadline.
  claim every method except [lose, expire_waits] {
    every name: Code { @is_in_touch(name) or not (old self).is_in_touch(name) }
  }

  // Bidding waits for a garage until it says that it's done, or its planner ends.
  claim every method except [lose, hear, finish_bidding] {
    every name: Code { @may_still_bid(name) == (old self).may_still_bid(name) }
  }

  // Nothing in a session undoes a refusal, or ends a dispute.
  claim every method {
    book.keeps_refusals_and_disputes((old self).book.awards, @book.awards)
  }

  // Bidding closes in just one way, and never opens again.
  claim every method except [close_bidding_if_due] { @is_bidding == old @is_bidding }
  claim every method { (old self).is_bidding or not @is_bidding }

spec fn Auction.entry(self, run: Code, crew: Crew) -> Entry? { (try @lots.get(run)).bids.get(crew) }

spec fn Auction.has_open_bid(self, run: Code, crew: Crew) -> Bool {
  @entry(run, crew) is some(entry) and entry.standing is :open
}

// How many different bids the garage has for all of the runs, whatever their standing.
spec fn Auction.bids_from(self, garage: Code) -> Int {
  @lots.values().sum(lot => lot.bids.keys().count(crew => crew.garage == garage))
}

spec fn Auction.is_over_limit(self, run: Code, crew: Crew) -> Bool {
  @entry(run, crew) is none and @bids_from(crew.garage) >= 100_000
}

// Whether the garage's planner is still running, and isn't behind with its answers.
spec fn Auction.is_in_touch(self, name: Code) -> Bool {
  @garages.get(name) is some(garage) and garage.ending is none and not garage.is_silent
}

pub spec fn Auction.may_still_bid(self, name: Code) -> Bool {
  @garages.get(name) is some(garage) and garage.ending is none and not garage.has_finished_bidding
}

// Whether the run needs cover, and the crew's bid for it could be awarded now.
spec fn Auction.could_win(self, run: Code, crew: Crew) -> Bool {
  @has_open_bid(run, crew)
    and not @book.holds(run)
    and @is_in_touch(crew.garage)
    and @book.times_awarded(run, crew.garage) < 3
    and @book.could_take(@lots[run].run, crew)
}

// The same, of a bid for just this run at just this price.
spec fn Auction.could_award(self, run: Run, crew: Crew, price: Price) -> Bool {
  @could_win(run.id, crew) and @offered(run.id) == run and @entry(run.id, crew)?.price == price
}

pub spec fn Auction.offered(self, run: Code) -> Run? { @lots.get(run)?.run }

// Whether just this run is on offer, or held from an earlier session.
pub spec fn Auction.accounts_for(self, run: Run) -> Bool {
  @offered(run.id) == run
    or any award in @book.awards[..@book.inherited] { award.is_held() and award.run == run }
}

pub spec fn Auction.offers_same_runs(self, other: Auction) -> Bool {
  every run: Code { @offered(run) == other.offered(run) }
}

pub spec fn Auction.has_nothing_to_award(self) -> Bool {
  every run: Code, crew: Crew { not @could_win(run, crew) }
}

// Whether this session gave the garage an award with that number.
spec fn Auction.has_awarded_in_this_session(self, number: Int, garage: Code) -> Bool {
  @book.inherited < number <= @book.awards.size and @book.awards[number - 1].crew.garage == garage
}

// The file gives other times or places for a run than it was awarded with.
pub data ChangedRun { number: Int, awarded: Run }

pub ChangedRun is Shown {
  fn text(self) -> Text {
    Run { id, start, end, from, to } = @awarded
    "run {id} has changed since award {@number}, which is for {start} to {end} from {from} to {to}. Restore the run, or release the award"
  }
}

// Offers those of the runs that no garage holds already.
pub fn Auction.new(take book: Book, uncovered: [Run], garages: [Code], timing: Timing) -> Auction {
  proved require book.inherited == book.awards.size
  proved require uncovered.all_distinct(run => run.id) and garages.size > 0

  claim if succeeds { identical(result.book, old book) and result.timing == timing }
  claim if succeeds { result.is_bidding }
  claim if succeeds {
    every name in garages { result.is_in_touch(name) and result.may_still_bid(name) }
  }

  // Each run is offered or held, with the times and places that it was listed with.
  claim if succeeds {
    every run in uncovered { result.accounts_for(run) }
  }

  claim if succeeds {
    every id, lot in result.lots { uncovered.has(lot.run) and not result.book.holds(id) }
  }

  claim fails == any run in uncovered {
    any award in (old book).awards {
      award.is_held() and award.run.id == run.id and award.run != run
    }
  }

  var lots = Map<Code, Lot>()
  for run in uncovered {
    invariant every _, lot in lots { lot.bids.is_empty() and lot.times_awarded.is_empty() }

    if book.holder(run.id) is some(number) {
      awarded = book.awards[number - 1].run
      if awarded != run { fail ChangedRun { number, awarded } }
    } else {
      lots[run.id] = Lot { run }
    }
  }

  Auction { book, lots, garages: Map.of(garages, name => (name, Garage {})), timing }
}

// Acts on a message from a garage's planner.
pub fn Auction.hear(edit self, garage: Code, message: Message) {
  require @garages.has(garage)

  spec was = (old self).book.awards
  claim book.differ_only_in_status(was, @book.awards)

  // An award becomes confirmed, or frees its run, only when its own garage says so by its number.
  claim every at in 0..was.size {
    if @book.awards[at].status is :confirmed and was[at].status is not :confirmed {
      was[at].crew.garage == garage and message is :confirm(said) and said.award == at + 1
    }
  }

  claim every at in 0..was.size {
    if was[at].is_held() and not @book.awards[at].is_held() {
      was[at].crew.garage == garage and message is :refuse(said) and said.award == at + 1
    }
  }

  // Cover is lost only by a refusal or a withdrawal.
  claim every at, award in @book.awards {
    if was[at].status is :confirmed and award.is_held() and message is not :withdraw(_) {
      award.status is :confirmed
        or (award.status is :refused_late
          and award.crew.garage == garage
          and message is :refuse(said)
          and said.award == at + 1)
    }
  }

  // An earlier session's award that's held stays held, and only its garage's refusal changes it.
  claim every at in 0..@book.inherited {
    if was[at].is_held() and @book.awards[at] != was[at] {
      @book.awards[at].status is :refused_late
        and was[at].crew.garage == garage
        and message is :refuse(said)
        and said.award == at + 1
    }
  }

  // A bid becomes open only if it comes while the bidding is, and a withdrawal ends that.
  claim every run: Code, crew: Crew {
    if @has_open_bid(run, crew) and not (old self).has_open_bid(run, crew) {
      (old self).is_bidding
        and message is :bid(said)
        and said.run == run
        and said.by(garage).crew == crew
    }
  }

  claim if message is :withdraw(said) { not @has_open_bid(said.run, said.crew(garage)) }

  // A bid that comes in time can win, at the price that it gave, unless it's over the limit.
  claim if message is :bid(said) and old @is_bidding and (old @lots).has(said.run) {
    crew = Crew { garage, driver: said.driver, bus: said.bus }
    (old self).is_over_limit(said.run, crew)
      or @entry(said.run, crew) == Entry {
        price: Price { overtime: said.overtime, empty_travel: said.empty_travel },
        standing: :open,
      }
  }

  // It stays that way until its own garage withdraws it, or replaces it in time.
  claim every run: Code, crew: Crew {
    if (old self).has_open_bid(run, crew) and @entry(run, crew) != (old self).entry(run, crew) {
      (message is :withdraw(said) and said.run == run and said.crew(garage) == crew)
        or (message is :bid(said)
          and said.run == run
          and said.by(garage).crew == crew
          and old @is_bidding)
    }
  }

  claim every name: Code {
    is_done = name == garage and message is :done and old @is_bidding
    @may_still_bid(name) == ((old self).may_still_bid(name) and not is_done)
  }

  // A garage that says it will send a bus never has the award put down as given back.
  claim if message is :confirm(said) and @book.has_awarded_in_any_session(said.award, garage) {
    @book.awards[said.award - 1].status is not :refused(_) | :released
  }

  // A winner's confirmation covers the run, or is disputed if the award had been given back.
  claim if message is :confirm(said) and @book.has_awarded_in_any_session(said.award, garage) {
    if was[said.award - 1].is_held() {
      said.award <= @book.inherited or @book.awards[said.award - 1].status is :confirmed
    } else {
      @book.awards[said.award - 1].status is :disputed
    }
  }

  // Nothing else starts a dispute, or changes an award that was given back.
  claim every at, award in @book.awards {
    if award != was[at] and (award.status is :disputed or not was[at].is_held()) {
      award.status is :disputed
        and not was[at].is_held()
        and award.crew.garage == garage
        and message is :confirm(said)
        and said.award == at + 1
    }
  }

  // An award that its garage has refused isn't cover, whichever session it's from.
  claim if message is :refuse(said) and @book.has_awarded_in_any_session(said.award, garage) {
    not @book.awards[said.award - 1].could_cover()
  }

  // Refusing one of this session's awards frees the run.
  claim if message is :refuse(said) and (old self).has_awarded_in_this_session(said.award, garage) {
    not @book.awards[said.award - 1].is_held()
  }

  // Withdrawing a bid that has won flags its award, and no other.
  claim if message is :withdraw(said) {
    every at, award in was {
      is_named =
        at >= @book.inherited and award.run.id == said.run and award.crew == said.crew(garage)
      @book.awards[at].status
        == if is_named and award.is_held() { :withdrawn } else { award.status }
    }
  }

  mistake = match message {
    :bid(offered) => @add_bid(offered.run, offered.by(garage))
    :withdraw(withdrawal) => @withdraw_bid(withdrawal.run, withdrawal.crew(garage))
    :done => return @finish_bidding(garage)
    :confirm(confirmation) => @answer(garage, confirmation.award, :confirm)
    :refuse(refusal) => @answer(garage, refusal.award, :refuse(refusal.reason else ""))
  }

  if mistake is some(made) { @ignore(garage, made) }
}

// One bad line doesn't cost a garage its other bids, but the dispatcher is told of it.
pub fn Auction.ignore(edit self, garage: Code, take mistake: Mistake) {
  require @garages.has(garage)

  edit sender = @garages[garage]
  sender.mistakes += 1
  if sender.first_mistake is none { sender.first_mistake = mistake }
}

// Flags the garage's confirmed awards. No answer becomes due, so the session doesn't wait for them.
pub fn Auction.flag_possible_refusal(edit self, garage: Code) {
  claim book.has_flagged_possible_refusal(old @book.awards, @book.awards, garage)

  @book.flag_possible_refusal(garage)
}

pub fn Auction.note_cut_log(edit self, garage: Code) {
  require @garages.has(garage)

  @garages[garage].is_log_cut = true
}

// A second bid with the same driver and bus replaces the first.
fn Auction.add_bid(edit self, run: Code, bid: Bid) -> Mistake? {
  proved require @garages.has(bid.crew.garage)

  claim (result is some(:too_many_bids))
    == (@lots.has(run) and (old self).is_over_limit(run, bid.crew))

  // No bid is dropped to make room, and a late one leaves an open one alone.
  claim every id: Code, crew: Crew {
    @entry(id, crew) == (old self).entry(id, crew)
      or (id == run and crew == bid.crew and (@is_bidding or not (old self).has_open_bid(id, crew)))
  }

  edit lot = @lots.get(run) else return :not_offered(run)
  if not lot.bids.has(bid.crew) {
    edit sender = @garages[bid.crew.garage]
    if sender.bids_kept >= max_bids { return :too_many_bids }
    sender.bids_kept += 1
  }

  if @is_bidding {
    lot.bids[bid.crew] = Entry { price: bid.price, standing: :open }
  } else if lot.bids.get(bid.crew)?.standing is not some(:open | :awarded(_)) {
    // A late bid is kept for the report, since the dispatcher may want to ask about it.
    lot.bids[bid.crew] = Entry { price: bid.price, standing: :late }
  }

  none
}

fn Auction.withdraw_bid(edit self, run: Code, crew: Crew) -> Mistake? {
  edit lot = @lots.get(run) else return :not_offered(run)
  edit entry = lot.bids.get(crew) else return :no_such_bid(run)
  if entry.standing is :awarded(number) {
    _ = @book.record_answer(number, crew.garage, :withdraw)
  } else {
    entry.standing = :withdrawn
  }

  none
}

fn Auction.finish_bidding(edit self, garage: Code) {
  if @is_bidding { @garages[garage].has_finished_bidding = true }
}

// The garage's planner has ended, so its bids can't be confirmed. It keeps the awards that it has.
pub fn Auction.lose(edit self, garage: Code, ending: Str) {
  require @garages.has(garage)

  claim every name: Code {
    @is_in_touch(name) == ((old self).is_in_touch(name) and name != garage)
      and @may_still_bid(name) == ((old self).may_still_bid(name) and name != garage)
  }

  @garages[garage].ending = ending
  @answers_due.retain((number, _) => @book.awards[number - 1].crew.garage != garage)
}

// Closes the bidding at its deadline, or once no more bids can come. Returns true if it did.
pub fn Auction.close_bidding_if_due(edit self, now: Duration) -> Bool {
  claim result == (old @is_bidding and not @is_bidding)
  claim @is_bidding
    == (old @is_bidding
      and now < @timing.bid_time
      and any _, garage in @garages { not garage.has_finished_bidding and garage.ending is none })

  all_are_in = @garages.all((_, garage) => garage.has_finished_bidding or garage.ending is not none)
  if not @is_bidding or (now < @timing.bid_time and not all_are_in) { return false }
  @is_bidding = false
  true
}

// Returns when something is next due, or none if there's nothing left to wait for.
pub fn Auction.next_deadline(self) -> Duration? {
  if @is_bidding { @timing.bid_time } else { @answers_due.values().min() }
}

// Whether the proposed awards could each win, all fit together, and leave no other bid able to win.
// There are none until the bidding has closed.
pub spec fn Auction.is_whole_round(self, proposed: [Award]) -> Bool {
  if @is_bidding { return proposed.is_empty() }
  (every at, award in proposed {
    award.status is :unanswered
      and @could_award(award.run, award.crew, award.price)
      and @fits_after(proposed[..at], award.run, award.crew)
  })
    and every run: Code, crew: Crew {
      if @could_win(run, crew) { not @fits_after(proposed, @lots[run].run, crew) }
    }
}

// Whether those awards would leave the run open, and the crew the time to do it.
spec fn Auction.fits_after(self, made: [Award], run: Run, crew: Crew) -> Bool {
  @book.has_hours_for(run, crew.driver, made) and every award in made {
    award.run.id != run.id and book.leaves_free(@book.terms.travel, award, run, crew, 0)
  }
}

// Chooses a winner for every open run that has a usable bid. Nothing changes until they're passed
// to `make_awards`, so the caller can still drop them.
pub fn Auction.propose_awards(self) -> List<Award> {
  claim @is_whole_round(result)

  // They go fewest options first, each to its cheapest bid, until no run could have one.
  claim if not @is_bidding { ranking.is_ranked(result, @contests(), @book) }

  if @is_bidding or @openings.is_empty() { return [] }
  proposed = ranking.propose(@contests(), @book)

  prove every award in proposed { @could_award(award.run, award.crew, award.price) }
  prove every run: Code, crew: Crew {
    if @could_win(run, crew) { not @fits_after(proposed, @lots[run].run, crew) }
  }

  prove every contest in @contests() {
    every bid in contest.bids { @book.has_hours_for(contest.run, bid.crew.driver, []) }
  }

  prove every at, award in proposed { @fits_after(proposed[..at], award.run, award.crew) } by {
    ranking.ranked_award_fits(proposed, @contests(), @book, at)
  }

  proposed
}

// Adds the proposed awards to the book, and returns their numbers.
pub fn Auction.make_awards(edit self, proposed: [Award]) -> List<Int> {
  proved require @is_whole_round(proposed)

  // The awards that were there are left as they were.
  spec was = (old self).book.awards
  claim @book.awards == was + proposed
  claim result == range_list(was.size + 1, @book.awards.size + 1)
  claim if not old @is_bidding { @has_nothing_to_award() }

  // The bids that lose stand, in case a run is reopened.
  claim @keeps_losing_bids(old self)

  var numbers = List<Int>()
  if @is_bidding { return numbers }
  for at, award in proposed {
    invariant identical(@garages, old @garages) and @offers_same_runs(old self)
    invariant @book.awards == was + proposed[..at] and @keeps_losing_bids(old self)
    invariant every run: Code, crew: Crew {
      @book.holds(run) or @entry(run, crew) == (old self).entry(run, crew)
    }

    invariant every run: Code, garage: Code {
      @book.holds(run)
        or @book.times_awarded(run, garage) == (old self).book.times_awarded(run, garage)
    }

    proof book.made_awards_use_same_hours(old @book, proposed[..at], @book)
    numbers.push(@accept(award))
  }

  proof book.made_awards_use_same_hours(old @book, proposed, @book)
  @openings.clear()
  numbers
}

spec fn Auction.keeps_losing_bids(self, was: Auction) -> Bool {
  every run: Code, crew: Crew {
    @entry(run, crew) == was.entry(run, crew) or @entry(run, crew)?.standing is some(:awarded(_))
  }
}

fn Auction.contests(self) -> List<Contest> {
  claim result.all_distinct(contest => contest.run.id)

  // They have all of the bids that could win, and no others.
  claim every contest in result {
    every bid in contest.bids { @could_award(contest.run, bid.crew, bid.price) }
  }

  claim every run: Code, crew: Crew {
    if @could_win(run, crew) { has_bid(result, @lots[run].run, crew) }
  }

  var contests = List<Contest>()
  for id, lot in @lots {
    invariant every contest in contests { not _rest.has(contest.run.id) }

    invariant every run: Code, crew: Crew {
      if @could_win(run, crew) and not _rest.has(run) { has_bid(contests, @lots[run].run, crew) }
    }

    if @book.holder(id) is none { contests.push(Contest(lot.run, @usable_bids(lot))) }
  }

  contests
}

spec fn has_bid(contests: [Contest], run: Run, crew: Crew) -> Bool {
  any contest in contests {
    contest.run == run and any bid in contest.bids { bid.crew == crew }
  }
}

fn Auction.usable_bids(self, lot: Lot) -> List<Bid> {
  proved require @lots.get(lot.run.id) is some(own)
    and identical(own, lot)
    and not @book.holds(lot.run.id)

  claim every bid in result { @could_award(lot.run, bid.crew, bid.price) }
  claim every crew: Crew {
    if @could_win(lot.run.id, crew) {
      any bid in result { bid.crew == crew }
    }
  }

  var usable = List<Bid>()
  for crew, entry in lot.bids {
    invariant every seen: Crew {
      if @could_win(lot.run.id, seen) and not _rest.has(seen) {
        any bid in usable { bid.crew == seen }
      }
    }

    prove lot.has_given_up_on(crew.garage) == (@book.times_awarded(lot.run.id, crew.garage) >= 3)
    if entry.standing is :open
        and @has_opening_for(lot.run.id, crew)
        and @can_award_to(crew.garage)
        and not lot.has_given_up_on(crew.garage)
        and @book.allows(lot.run, crew) {
      usable.push(Bid { crew, price: entry.price })
    }
  }

  usable
}

fn Auction.has_opening_for(self, run: Code, crew: Crew) -> Bool {
  @openings.any(opening => opening.may_help(run, crew))
}

// Each award to a garage that doesn't answer would tie up another run.
fn Auction.can_award_to(self, garage: Code) -> Bool {
  @garages[garage].ending is none and not @garages[garage].is_silent
}

fn Auction.accept(edit self, proposed: Award) -> Int {
  proved require not @is_bidding

  // So none of the panics below can cut a morning short.
  proved require @could_award(proposed.run, proposed.crew, proposed.price)

  claim result == @book.awards.size and identical(@garages, old @garages)
  claim @book.awards == old @book.awards + [Award { ..proposed, status: :unanswered }]
  claim @keeps_losing_bids(old self)
  claim every run: Code, crew: Crew {
    run == proposed.run.id or @entry(run, crew) == (old self).entry(run, crew)
  }

  claim every run: Code, garage: Code {
    run == proposed.run.id
      or @book.times_awarded(run, garage) == (old self).book.times_awarded(run, garage)
  }

  edit lot = @lots.get(proposed.run.id) else panic("only offered runs are proposed")
  edit entry = lot.bids.get(proposed.crew) else panic("only bids are proposed")
  if entry.standing is not :open { panic("only open bids are proposed") }
  number = @book.add(lot.run, proposed.crew, entry.price) else panic("proposed awards don't clash")
  entry.standing = :awarded(number)
  lot.times_awarded.increment(proposed.crew.garage)
  number
}

// Starts the clock on an award that has just been sent.
pub fn Auction.await_answer(edit self, number: Int, now: Duration) {
  @answers_due[number] = now + @timing.answer_time
}

// Stops waiting for the answers that are overdue. Their awards stand, and a late answer still
// counts.
pub fn Auction.expire_waits(edit self, now: Duration) {
  claim every name: Code {
    @is_in_touch(name)
      == ((old self).is_in_touch(name) and every number, due in old @answers_due {
        due > now or @book.awards.get(number - 1)?.crew.garage != name
      })
  }

  for number, due in @answers_due {
    invariant every name: Code {
      @is_in_touch(name)
        == ((old self).is_in_touch(name) and every seen, time in @answers_due {
          _rest.has(seen) or time > now or @book.awards.get(seen - 1)?.crew.garage != name
        })
    }

    if due <= now {
      @garages[@book.awards[number - 1].crew.garage].is_silent = true
    }
  }

  @answers_due.retain((_, due) => due > now)
}

// A refusal reopens its run to the bids that are left, and frees the driver and bus for other runs.
fn Auction.answer(edit self, garage: Code, number: Int, answer: Answer) -> Mistake? {
  // The dispatcher is told that a garage had no such award only if that's so.
  claim (result is some(:no_such_award(_))) == not @book.has_awarded_in_any_session(number, garage)

  match @book.record_answer(number, garage, answer) {
    :no_such_award => return :no_such_award(number)
    :earlier_session => return :earlier_award(number)
    :flagged | :given_back => {}
    :recorded => {
      award = @book.awards[number - 1]
      if answer is :refuse(_) { @openings.push(:refusal(award.run.id, award.crew)) }
      if @garages[garage].is_silent { @openings.push(:end_of_silence(garage)) }
      @garages[garage].is_silent = false
      _ = @answers_due.swap_remove(number)
    }
  }

  none
}
