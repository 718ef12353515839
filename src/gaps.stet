// Explains why a run that was offered has no cover.
import time
import ./auction { Auction, Entry, Garage, Lot, max_times_awarded }
import ./awards { Crew, Money }
import ./book { Book, Clash }
import ./codes { Code }
import ./limits { Breach }
import ./runs { Run, hours_and_minutes }

// The cheapest of a garage's bids that lost for one reason, and how many lost for that reason.
data Loss { crew: Crew, cost: Money, count: Int }

// Returns at least one line for each garage.
pub fn reasons(auction: Auction, lot: Lot) -> List<Text> {
  claim result.size > 0
  claim every name, _ in auction.garages {
    any line in result { is_about(line, name) }
  }

  // No bid goes unexplained.
  claim every crew, entry in lot.bids {
    if auction.garages.has(crew.garage) {
      explains(result, crew.garage, why_lost(auction, lot, crew, entry))
    }
  }

  var lines = List<Text>()
  for name, garage in auction.garages {
    invariant every crew, entry in lot.bids {
      if auction.garages.has(crew.garage) and not _rest.has(crew.garage) {
        explains(lines, crew.garage, why_lost(auction, lot, crew, entry))
      }
    }

    lines.append(reasons_from(auction, lot, name, garage))
  }

  lines
}

// Whether the line names the garage, and goes on to say something.
spec fn is_about(line: Text, garage: Code) -> Bool {
  line.starts_with("{garage}: ") and line.size > "{garage}: ".size
}

spec fn explains(lines: [Text], garage: Code, why: Text) -> Bool {
  any line in lines { is_about(line, garage) and line.ends_with(why) }
}

fn reasons_from(auction: Auction, lot: Lot, name: Code, garage: Garage) -> List<Text> {
  claim result.size > 0 and every line in result { is_about(line, name) }
  claim every crew, entry in lot.bids {
    crew.garage != name or explains(result, name, why_lost(auction, lot, crew, entry))
  }

  lost = losses(auction, lot, name)
  if lost.is_empty() { return ["{name}: {why_no_bid(garage)}"] }
  lost.map((why, loss) => "{name}: {loss.describe()}: {why}")
}

fn Loss.describe(self) -> Text {
  others = if @count > 1 { " and {(@count - 1).with_noun("other", "others")}" } else { "" }
  "{@crew.driver}/{@crew.bus} at {@cost}{others}"
}

fn losses(auction: Auction, lot: Lot, garage: Code) -> Map<Text, Loss> {
  claim every crew, entry in lot.bids {
    crew.garage != garage or result.has(why_lost(auction, lot, crew, entry))
  }

  var by_reason = Map<Text, Loss>()
  for crew, entry in lot.bids {
    if crew.garage != garage { continue }
    cost = entry.price.total()
    why = why_lost(auction, lot, crew, entry)
    edit loss = by_reason.get_or_insert(why, Loss { crew, cost, count: 0 })
    loss.count += 1
    if cost < loss.cost { (loss.crew, loss.cost) = (crew, cost) }
  }

  by_reason
}

fn why_no_bid(garage: Garage) -> Text {
  if garage.has_finished_bidding { return "no bid" }
  if garage.ending is some(ending) {
    "no bid, and its planner {ending}"
  } else {
    "no bid before bidding closed"
  }
}

fn why_lost(auction: Auction, lot: Lot, crew: Crew, entry: Entry) -> Text {
  claim result.size > 0

  match entry.standing {
    :late => "came after bidding closed"
    :withdrawn => "withdrawn"
    :awarded(number) => auction.book.awards[number - 1].status.describe()
    :open => {
      if lot.has_given_up_on(crew.garage) {
        return "the garage has refused this run {max_times_awarded} times"
      }

      if why_not_allowed(auction.book, lot.run, crew) is some(why) { return why }
      garage = auction.garages[crew.garage]
      if garage.ending is some(ending) { return "its planner {ending}" }
      if garage.is_silent { return "the garage has left another award unanswered" }
      "the session ended before it could be awarded"
    }
  }
}

// Says what keeps the driver or the bus from doing the run, if anything does.
pub fn why_not_allowed(book: Book, run: Run, crew: Crew) -> Text? {
  claim (result is none) == book.could_take(run, crew)
  claim if result is some(why) { why.size > 0 }

  if book.clash(run, crew) is some(clash) { return describe_clash(run, crew, clash) }
  if book.duty_in_the_way(run, crew.driver) is some(duty) {
    return "driver {crew.driver} has a duty, {describe_busy(run, duty.run, duty.day)}"
  }

  "driver {crew.driver} {describe_breach(try book.breach(run, crew.driver))}"
}

fn describe_clash(run: Run, crew: Crew, clash: Clash) -> Text {
  held = clash.award
  who = if held.crew.driver == crew.driver { "driver {crew.driver}" } else { "bus {crew.bus}" }
  "{who} has run {held.run.id}, {describe_busy(run, held.run, clash.day)}"
}

// Says when the run or duty that's in the way is. `day` is none if it's on the run's own day.
fn describe_busy(run: Run, busy: Run, day: time.Date?) -> Text {
  if day is some(other) { return "{busy.hours()} on {other}" }

  overlaps = run.start.minute < busy.end.minute and busy.start.minute < run.end.minute
  if overlaps { busy.hours() } else { "{busy.hours()}, which leaves too little time to travel" }
}

fn describe_breach(breach: Breach) -> Text {
  (length, limit) = (hours_and_minutes(breach.minutes), hours_and_minutes(breach.limit))
  match breach.rule {
    :work => "would work {length}, over the limit of {limit}"
    :spread => "would have a spread of {length}, over the limit of {limit}"
    :rest => "would rest {length}, under the limit of {limit}"
  }
}
