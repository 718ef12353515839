// Short ways to write values in tests.
import time
import ./auction { Auction, Timing }
import ./awards { Award, Bid, Cost, Crew, Price }
import ./book { Book, Neighbor, Terms }
import ./codes { Code }
import ./limits { Limits }
import ./protocol { Confirmation, NewBid, Refusal }
import ./rosters { Duty, Roster }
import ./runs { Run }
import ./travel { Travel, TripMinutes }

pub fn code(text: Str) -> Code { Code.read(text) else panic("that isn't a code") }

// Takes a row of a runs file, such as "R1,06:00,09:00,A,B".
pub fn run(row: Str) -> Run {
  parsed = runs.parse("run,start,end,from,to\n{row}") catch _ { panic("that isn't a run") }
  parsed[0]
}

// Takes a garage, a driver and a bus, such as "NORTH D1 B1".
pub fn crew(words: Str) -> Crew {
  [garage, driver, bus] = words.words().list() else panic("a crew is three words")
  Crew { garage: code(garage), driver: code(driver), bus: code(bus) }
}

pub fn price(overtime: Cost) -> Price { Price { overtime, empty_travel: 0 } }

// Takes a row of the day's own roster, such as "D1,06:00,09:00,A,B".
pub fn duty(row: Str) -> Duty {
  Duty { driver: run(row).id, run: run(row), day: none, offset: 0 }
}

pub fn terms_of(
  travel_minutes: TripMinutes = 30,
  take roster: Roster = Roster([]),
  limits: Limits = Limits {},
) -> Terms {
  Terms { travel: Travel([], travel_minutes), roster, limits }
}

// A book in which any two places are 30 minutes apart.
pub fn book_of(
  saved: [Award],
  neighbors: [Neighbor] = [],
  duties: [Duty] = [],
  limits: Limits = Limits {},
) -> Book {
  Book.open(copy saved, copy neighbors, terms_of(30, Roster(duties), limits))
    else panic("a run is held twice")
}

pub fn day(text: Str) -> time.Date { time.Date.read(text) else panic("that isn't a date") }

pub fn bid(crew_words: Str, cost: Cost) -> Bid {
  Bid { crew: crew(crew_words), price: price(cost) }
}

// Offers the runs to the garages NORTH and SOUTH, with 30s to bid and 20s to answer.
pub fn auction_of(rows: [Str], saved: [Award] = []) -> Auction { auction_in(book_of(saved), rows) }

pub fn auction_in(book: Book, rows: [Str]) -> Auction {
  timing = Timing { bid_time: 30s, answer_time: 20s }
  Auction(book, rows.map(row => run(row)), [code("NORTH"), code("SOUTH")], timing)
}

pub fn place_bid(edit auction: Auction, run_id: Str, crew_words: Str, cost: Cost) {
  Crew { garage, driver, bus } = crew(crew_words)
  auction.hear(garage, :bid(NewBid {
    run: code(run_id),
    driver,
    bus,
    overtime: cost,
    empty_travel: 0,
  }))
}

// Closes the bidding if it's open, and makes the awards that it can.
pub fn award_runs(edit auction: Auction) {
  _ = auction.close_bidding_if_due(30s)
  for number in auction.make_awards(auction.propose_awards()) { auction.await_answer(number, 30s) }
}

pub fn confirm(edit auction: Auction, garage: Str, award: Int) {
  auction.hear(code(garage), :confirm(Confirmation { award }))
}

pub fn refuse(edit auction: Auction, garage: Str, award: Int, reason: Str) {
  auction.hear(code(garage), :refuse(Refusal { award, reason }))
}
