// The event loop of `cover offer`. It connects the auction to the planners, the clock and the
// ledger.
import sockets { SignalQueue }
import tasks
import ./auction { Auction }
import ./awards { Award }
import ./book { Book }
import ./codes { Code }
import ./desk { Desk }
import ./ledger { Ledger }
import ./planners { Event, Planners }
import ./protocol
import ./ranking

// How long the planners get to exit once the session is over.
const exit_time = 2s

type Session {
  auction: Auction,
  planners: Planners,
  began: MonotonicTime,
  // What the ledger has.
  saved: List<Award>,
}

// Offers the auction's runs, and returns the auction as it ended, with all of its awards saved.
// A signal ends the session early, and in good order.
pub fn run(take auction: Auction, desk: Desk, ledger: Ledger, signals: SignalQueue) -> Auction {
  // Awards go out only through `save_and_send`, and a session never rules for the dispatcher.
  claim never uses protocol.award_notice except [Session.save_and_send]
  claim never uses Planners.send except [Session.save_and_send]
  claim never uses Book.settle

  // If any run is on offer, there's an auction, and the call for bids has all of the runs.
  claim if succeeds and (old auction).lots.size > 0 {
    protocol.call_for_bids called and Session.bid_and_award returned _
  }

  claim before protocol.call_for_bids(_, open, _) {
    every _, lot in (old auction).lots { open.has(lot.run) }
  }

  // Every garage's planner is started and sent the call, and none is dismissed before the end.
  claim before Session.call_for_bids(_, _) {
    every garage in desk.garages { Planners.start(_, garage, _, _) returned _ }
  }

  claim before Session.bid_and_award(_, _, _) {
    last protocol.call_for_bids returned call and Planners.send_to_all(_, call) returned _
  }

  claim before Planners.dismiss(_, _) { Session.bid_and_award returned _ }

  // An award goes only to its winner, as it was saved and under its own number.
  claim before Planners.send(_, garage, line) {
    last protocol.award_notice(day, number, award, _) returned notice
      and line == notice
      and garage == award.crew.garage
      and day == ledger.day
      and last Ledger.save(_, stored) returned _
      and stored.get(number - 1) == award
  }

  claim before Planners.send_to_all(_, line) {
    (last protocol.call_for_bids returned call and line == call)
      or (last protocol.bidding_closed returned closing and line == closing)
  }

  // Every new award is sent, and none is sent twice.
  spec was = (old auction).book.awards
  claim if succeeds { has_sent(was.size, result.book.awards.size) }

  // The awards that it makes are those that the auction has just proposed.
  claim before Auction.make_awards(awarding, made) {
    last Auction.propose_awards(proposing) returned made and identical(proposing, awarding)
  }

  // A new award is saved only if no signal has come, even while the winners were being chosen.
  claim before Ledger.save(_, stored) {
    if stored.size > was.size + Planners.send.calls.size { has_found_no_signal() }
  }

  // At the end, the ledger has the awards that the report is made from.
  claim if succeeds { ledger_has(result.book.awards, was) }

  // Over the whole session, only its winner's word makes an award cover, or frees its run.
  claim if succeeds { follows_answers(was, result.book.awards) }
  claim if succeeds { continues(result, old auction) }

  // Whatever else was said, no refusal has been undone, and no dispute forgotten.
  claim if succeeds { heeds_second_thoughts(result.book.awards) }

  // Nothing speaks for a garage but its planner.
  claim never uses Auction.hear except [Session.handle]
  claim never uses Auction.lose except [Session.handle]

  if auction.lots.is_empty() { return auction }
  var planners = Planners()
  for garage in desk.garages {
    planners.start(garage, desk.folder, ledger.log_of(garage.name))
  }

  var session = Session { saved: auction.book.awards, auction, planners, began: Clock.monotonic() }
  session.call_for_bids(ledger)
  session.bid_and_award(ledger, signals)
  session.wind_down(ledger)
  session.auction
}

// Whether one notice has gone out for each award after number `known`, up to number `newest`.
spec fn has_sent(known: Int, newest: Int) -> Bool {
  Planners.send.calls.size == newest - known
    and every wanted in known + 1..newest + 1 { was_sent(wanted) }
}

spec fn was_sent(wanted: Int) -> Bool {
  any protocol.award_notice(_, number, award, _) returned notice {
    number == wanted
      and any Planners.send(_, garage, line) returned _ {
        garage == award.crew.garage and line == notice
      }
  }
}

// Whether it has looked for a signal since it last chose any winners, and has never found one.
spec fn has_found_no_signal() -> Bool {
  SignalQueue.next called
    and not SignalQueue.next returned some(_)
    and after ranking.propose returned _ { SignalQueue.next returned none }
}

// Whether the ledger has these awards now, if it had `at_first` when the call began.
spec fn ledger_has(all: [Award], at_first: [Award]) -> Bool {
  if Ledger.save called {
    last Ledger.save(_, stored) returned _ and stored == all
  } else {
    all == at_first
  }
}

// Whether each award that has been confirmed, freed or disputed since `was` had that answer from
// its garage.
spec fn follows_answers(was: [Award], now: [Award]) -> Bool {
  now.size >= was.size and every at, award in now {
    is_freed = not award.is_held() and (at >= was.size or was[at].is_held())
    is_confirmed = award.status is :confirmed | :disputed and was.get(at) != award
    (not is_freed or heard_refusal(award.crew.garage, at + 1))
      and (not is_confirmed or heard_confirmation(award.crew.garage, at + 1))
  }
}

spec fn heard_confirmation(winner: Code, number: Int) -> Bool {
  any Auction.hear(_, garage, message) returned _ {
    garage == winner and message is :confirm(said) and said.award == number
  }
}

spec fn heard_refusal(winner: Code, number: Int) -> Bool {
  any Auction.hear(_, garage, message) returned _ {
    garage == winner and message is :refuse(said) and said.award == number
  }
}

// Whether each award that its garage was heard to refuse is no cover, and each that it confirmed
// once it had been given back is disputed.
spec fn heeds_second_thoughts(now: [Award]) -> Bool {
  every Auction.hear(hearing, garage, message) returned _ {
    if message is :refuse(said) and hearing.book.has_awarded_in_any_session(said.award, garage) {
      now.get(said.award - 1) is some(award) and not award.could_cover()
    } else if message is :confirm(said)
        and hearing.book.has_awarded_in_any_session(said.award, garage) {
      hearing.book.awards[said.award - 1].is_held() or now.get(said.award - 1)?.status == :disputed
    } else {
      true
    }
  }
}

// Whether `now` has the same runs, travel times and nearby days as `was`, and the same awards from
// earlier sessions, unless a garage's change of mind has flagged them.
spec fn continues(now: Auction, was: Auction) -> Bool {
  now.offers_same_runs(was)
    and now.book.has_same_basis(was.book)
    and every at in 0..was.book.inherited { is_kept(was.book.awards[at], now.book.awards[at]) }
}

spec fn is_kept(was: Award, now: Award) -> Bool {
  now == was
    or now == Award { ..was, status: if was.is_held() { :refused_late } else { :disputed } }
    or (was.status is :confirmed and now == Award { ..was, status: :possibly_refused })
}

fn Session.now(self) -> Duration { Clock.monotonic() - @began }

fn Session.call_for_bids(edit self, ledger: Ledger) {
  open = @auction.lots.map((_, lot) => lot.run)
  bid_time = @auction.timing.bid_time
  @planners.send_to_all(protocol.call_for_bids(ledger.day, open, bid_time))
  Log.line("cover: taking bids for up to {bid_time}")
}

fn Session.close_bidding_if_due(edit self) {
  if @auction.close_bidding_if_due(@now()) {
    @planners.send_to_all(protocol.bidding_closed())
    Log.line("cover: bidding has closed")
  }
}

fn Session.bid_and_award(edit self, ledger: Ledger, signals: SignalQueue) {
  proved require @saved == @auction.book.awards

  spec was = old @saved
  claim if succeeds {
    ledger_has(@saved, was) and has_sent(was.size, @auction.book.awards.size)
  }

  claim follows_answers(was, @auction.book.awards) and continues(@auction, old @auction)
  claim heeds_second_thoughts(@auction.book.awards)

  // Unless it's interrupted, it goes on until no answer is due, and no gap has a bid that could
  // win.
  claim if succeeds and not SignalQueue.next returned some(_) {
    @auction.next_deadline() is none and @auction.has_nothing_to_award()
  }

  loop {
    invariant follows_answers(was, @auction.book.awards) and continues(@auction, old @auction)
    invariant heeds_second_thoughts(@auction.book.awards)
    invariant ledger_has(@saved, was) and has_sent(was.size, @auction.book.awards.size)
    invariant @saved.size == @auction.book.awards.size

    @close_bidding_if_due()
    @auction.expire_waits(@now())
    proposed = @auction.propose_awards()

    // A signal may have come while those were chosen, or along with whatever ended the last wait.
    if signals.next(wait: 0s) is not none { break }
    @save_and_send(ledger, proposed)

    deadline = @auction.next_deadline() else return
    time_left = max(deadline - @now(), 0s)
    (_, signal) = tasks.race(() => @planners.wait(), () => signals.next(wait: time_left))
    for event in @planners.take_events() {
      invariant heeds_second_thoughts(@auction.book.awards)

      @handle(event)
    }

    if signal is not none { break }
  }

  Log.line("cover: interrupted, so nothing more will be awarded")
}

// Saving comes first, so that no time passes after the caller's check for a signal. Sending comes
// last, or a crash could leave a garage with an award that the next session knows nothing about.
fn Session.save_and_send(edit self, ledger: Ledger, proposed: [Award]) {
  proved require @auction.is_whole_round(proposed)

  spec was = old @auction.book.awards
  claim before Planners.send(_, _, _) {
    last Ledger.save(_, stored) returned _ and stored == was + proposed
  }

  claim if succeeds {
    @saved == @auction.book.awards and ledger_has(@saved, old @saved)
  }

  claim if succeeds { has_sent(was.size, @auction.book.awards.size) }
  claim if succeeds { @auction.is_bidding or @auction.has_nothing_to_award() }
  claim @auction.book.awards == if succeeds { was + proposed } else { was }
  claim continues(@auction, old @auction)

  @save(ledger, proposed)
  numbers = @auction.make_awards(proposed)
  for done, number in numbers {
    invariant has_sent(was.size, was.size + done)
    invariant @auction.is_bidding or @auction.has_nothing_to_award()

    award = @auction.book.awards[number - 1]
    notice = protocol.award_notice(ledger.day, number, award, @auction.timing.answer_time)
    @planners.send(award.crew.garage, notice)
    @auction.await_answer(number, @now())
  }
}

// Saves the book's awards, followed by the proposed ones, unless there's nothing new.
fn Session.save(edit self, ledger: Ledger, proposed: [Award]) {
  if proposed.is_empty() and @auction.book.awards == @saved { return }
  all = @auction.book.awards + proposed
  ledger.save(all)
  @saved = all
}

fn Session.handle(edit self, event: Event) {
  // Each line that can be read is heard, as the word of the garage that it came from.
  claim before Auction.hear(_, garage, message) {
    event is :line(sender, line) and sender == garage and protocol.read(line) returned message
  }

  claim if event is :line(_, line) { protocol.read(line) failed _ or Auction.hear called }

  // A garage that may have refused, in a line that can't be read, is left with no cover.
  claim if event is :line(garage, line) and protocol.read(line) failed _ {
    if line.lower_ascii().contains("refuse") {
      every award in @auction.book.awards {
        award.crew.garage != garage or award.status is not :confirmed
      }
    }
  }

  // Its cover becomes possibly refused. Apart from that, only a message changes an award.
  claim if Auction.hear never called {
    if event is :line(garage, line) and line.lower_ascii().contains("refuse") {
      book.has_flagged_possible_refusal(old @auction.book.awards, @auction.book.awards, garage)
    } else {
      @auction.book.awards == old @auction.book.awards
    }
  }

  // However late this program wakes, it hears nothing as part of the bidding after the deadline.
  claim before Auction.hear(hearing, _, _) {
    last Session.now returned now and (now < hearing.timing.bid_time or not hearing.is_bidding)
  }

  claim before Auction.lose(_, garage, _) { event is :ended(gone, _) and gone == garage }
  claim if event is :ended(_, _) { Auction.lose called }
  claim follows_answers(old @auction.book.awards, @auction.book.awards)
  claim book.differ_only_in_status(old @auction.book.awards, @auction.book.awards)
  claim book.keeps_refusals_and_disputes(old @auction.book.awards, @auction.book.awards)
  claim continues(@auction, old @auction) and heeds_second_thoughts(@auction.book.awards)

  match event {
    :line(garage, line) => {
      message = protocol.read(line) catch e {
        if protocol.may_be_refusal(line) { @auction.flag_possible_refusal(garage) }
        return @auction.ignore(garage, :unreadable("{e}"))
      }

      @close_bidding_if_due()
      @auction.hear(garage, message)
    }
    :line_too_long(garage) => @auction.ignore(garage, :unreadable("it's too long"))
    :log_cut(garage) => @auction.note_cut_log(garage)
    :ended(garage, how) => @auction.lose(garage, how)
  }
}

// Nothing more is awarded, but what the planners say on their way out still counts.
fn Session.wind_down(edit self, ledger: Ledger) {
  claim if succeeds { ledger_has(@auction.book.awards, old @saved) }
  claim Planners.send never called
  claim book.keeps_refusals_and_disputes(old @auction.book.awards, @auction.book.awards)
  claim follows_answers(old @auction.book.awards, @auction.book.awards)
  claim continues(@auction, old @auction) and heeds_second_thoughts(@auction.book.awards)

  @planners.dismiss(exit_time)
  loop {
    invariant ledger_has(@saved, old @saved)
    invariant book.keeps_refusals_and_disputes(old @auction.book.awards, @auction.book.awards)
    invariant follows_answers(old @auction.book.awards, @auction.book.awards)
    invariant continues(@auction, old @auction) and heeds_second_thoughts(@auction.book.awards)

    @save(ledger, [])
    if @planners.have_all_ended() { return }
    @planners.wait()
    for event in @planners.take_events() {
      if event is not :ended(_, _) { @handle(event) }
    }
  }
}
