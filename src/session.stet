// The event loop of `cover offer`. It connects the auction to the planners, the clock and the
// ledger.
import sockets { SignalQueue }
import tasks
import ./auction { Auction }
import ./awards { Award }
import ./book { Book }
import ./desk { Desk }
import ./ledger { Ledger }
import ./planners { Event, Planners }
import ./protocol

// How long the planners get to exit once the session is over.
const exit_time = 2s

type Session {
  auction: Auction,
  planners: Planners,
  began: MonotonicTime,
  // What the ledger has.
  saved: List<Award>,
}

// Offers the auction's runs, and returns the auction as it ended, with all of its awards saved.
// A signal ends the session early, and in good order.
pub fn run(take auction: Auction, desk: Desk, ledger: Ledger, signals: SignalQueue) -> Auction {
  // Awards go out only through `save_and_send`, and a session never rules for the dispatcher.
  claim never uses protocol.award_notice except [Session.save_and_send]
  claim never uses Planners.send except [Session.save_and_send]
  claim never uses Book.settle

  if auction.lots.is_empty() { return auction }
  var planners = Planners()
  for garage in desk.garages {
    planners.start(garage, desk.folder, ledger.log_of(garage.name))
  }

  var session = Session { saved: auction.book.awards, auction, planners, began: Clock.monotonic() }
  session.call_for_bids(ledger)
  session.bid_and_award(ledger, signals)
  session.wind_down(ledger)
  session.auction
}

fn Session.now(self) -> Duration { Clock.monotonic() - @began }

fn Session.call_for_bids(edit self, ledger: Ledger) {
  open = @auction.lots.map((_, lot) => lot.run)
  bid_time = @auction.timing.bid_time
  @planners.send_to_all(protocol.call_for_bids(ledger.day, open, bid_time))
  Log.line("cover: taking bids for up to {bid_time}")
}

fn Session.bid_and_award(edit self, ledger: Ledger, signals: SignalQueue) {
  loop {
    if @auction.close_bidding_if_due(@now()) {
      @planners.send_to_all(protocol.bidding_closed())
      Log.line("cover: bidding has closed")
    }

    @auction.expire_waits(@now())
    numbers = @auction.make_awards()
    @save_and_send(ledger, numbers)
    for number in numbers { @auction.await_answer(number, @now()) }

    deadline = @auction.next_deadline() else return
    time_left = max(deadline - @now(), 0s)
    (_, signal) = tasks.race(() => @planners.wait(), () => signals.next(wait: time_left))
    for event in @planners.take_events() { @handle(event) }
    if signal is not none {
      return Log.line("cover: interrupted, so nothing more will be awarded")
    }
  }
}

// Saves the book if it has changed, and then sends the new awards. In the other order, a crash
// could leave a garage with an award that the next session knows nothing about.
fn Session.save_and_send(edit self, ledger: Ledger, new_numbers: [Int]) {
  claim before Planners.send(_, _, _) {
    last Ledger.save(_, stored) returned _ and stored == old @auction.book.awards
  }

  all = @auction.book.awards
  if all == @saved { return }
  ledger.save(all)
  @saved = all
  for number in new_numbers {
    award = all[number - 1]
    notice = protocol.award_notice(ledger.day, number, award, @auction.timing.answer_time)
    @planners.send(award.crew.garage, notice)
  }
}

fn Session.handle(edit self, event: Event) {
  match event {
    :line(garage, line) => {
      message = protocol.read(line) catch e { return @auction.ignore(garage, :unreadable("{e}")) }
      @auction.hear(garage, message)
    }
    :line_too_long(garage) => @auction.ignore(garage, :unreadable("it's too long"))
    :ended(garage, how) => @auction.lose(garage, how)
  }
}

// Nothing more is awarded, but what the planners say on their way out still counts.
fn Session.wind_down(edit self, ledger: Ledger) {
  @planners.dismiss(exit_time)
  loop {
    @save_and_send(ledger, [])
    if @planners.have_all_ended() { return }
    @planners.wait()
    for event in @planners.take_events() {
      if event is not :ended(_, _) { @handle(event) }
    }
  }
}
