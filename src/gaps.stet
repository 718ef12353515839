// Explains why a run that was offered has no cover.
import ./auction { Auction, Entry, Garage, Lot }
import ./awards { Crew, Money }
import ./book { Clash }
import ./codes { Code }
import ./runs { Run }

// The cheapest of a garage's bids that lost for one reason, and how many lost for that reason.
data Loss { crew: Crew, cost: Money, count: Int }

// Returns at least one line for each garage.
pub fn reasons(auction: Auction, lot: Lot) -> List<Text> {
  var lines = List<Text>()
  for name, garage in auction.garages {
    lost = losses(auction, lot, name)
    if lost.is_empty() { lines.push("{name}: {why_no_bid(garage)}") }
    for why, loss in lost {
      others = if loss.count > 1 {
        " and {(loss.count - 1).with_noun("other", "others")}"
      } else {
        ""
      }

      lines.push("{name}: {loss.crew.driver}/{loss.crew.bus} at {loss.cost}{others}: {why}")
    }
  }

  lines
}

fn losses(auction: Auction, lot: Lot, garage: Code) -> Map<Text, Loss> {
  var by_reason = Map<Text, Loss>()
  for crew, entry in lot.bids {
    if crew.garage != garage { continue }
    cost = entry.price.total()
    why = why_lost(auction, lot.run, crew, entry)
    edit loss = by_reason.get_or_insert(why, Loss { crew, cost, count: 0 })
    loss.count += 1
    if cost < loss.cost { (loss.crew, loss.cost) = (crew, cost) }
  }

  by_reason
}

fn why_no_bid(garage: Garage) -> Text {
  if garage.has_finished_bidding { return "no bid" }
  if garage.ending is some(ending) {
    "no bid, and its planner {ending}"
  } else {
    "no bid before bidding closed"
  }
}

fn why_lost(auction: Auction, run: Run, crew: Crew, entry: Entry) -> Text {
  match entry.standing {
    :late => "came after bidding closed"
    :withdrawn => "withdrawn"
    :awarded(number) => auction.book.awards[number - 1].status.describe()
    :open => {
      if auction.book.clash(run, crew) is some(clash) { return describe_clash(run, crew, clash) }
      garage = auction.garages[crew.garage]
      if garage.ending is some(ending) { return "its planner {ending}" }
      if garage.is_silent { return "the garage has left another award unanswered" }
      "the session ended before it could be awarded"
    }
  }
}

fn describe_clash(run: Run, crew: Crew, clash: Clash) -> Text {
  held = clash.award
  who = if held.crew.driver == crew.driver { "driver {crew.driver}" } else { "bus {crew.bus}" }
  busy = "{who} has run {held.run.id}, {held.run.hours()}"
  if clash.day is some(day) { return "{busy} on {day}" }

  overlaps = run.start.minute < held.run.end.minute and held.run.start.minute < run.end.minute
  if overlaps { busy } else { "{busy}, which leaves too little time to travel" }
}
