import ./auction { Timing }
import ./awards { Award }
import ./book { Neighbor }
import ./protocol { Withdrawal }
import ./rosters { Duty }
import ./samples {
  auction_in, auction_of, award_runs, book_of, code, crew, day, duty, place_bid, price, refuse, run,
}

const early = "R1,06:00,09:00,A,B"

fn reasons_for(auction: Auction, run_id: Str) -> List<Text> {
  reasons(auction, auction.lots[code(run_id)])
}

test "a garage that didn't bid may have declined, been slow or failed" {
  var auction = auction_of([early])
  auction.hear(code("NORTH"), :done)
  award_runs(edit auction)
  auction.hear(code("SOUTH"), :done)
  expect reasons_for(auction, "R1") == ["NORTH: no bid", "SOUTH: no bid before bidding closed"]

  auction.lose(code("SOUTH"), "exited with code 1")
  expect reasons_for(auction, "R1")[1] == "SOUTH: no bid, and its planner exited with code 1"
}

test "bids that were withdrawn, refused or late are listed, and like ones are grouped" {
  var auction = auction_of([early])
  place_bid(edit auction, "R1", "NORTH D1 B1", 10)
  place_bid(edit auction, "R1", "NORTH D2 B2", 20)
  auction.hear(
    code("NORTH"),
    :withdraw(Withdrawal { run: code("R1"), driver: code("D1"), bus: code("B1") }),
  )
  award_runs(edit auction)
  refuse(edit auction, "NORTH", 1, "flat tire")
  place_bid(edit auction, "R1", "SOUTH D3 B3", 40)
  place_bid(edit auction, "R1", "SOUTH D4 B4", 30)
  expect reasons_for(auction, "R1") == [
    "NORTH: D1/B1 at 10.00: withdrawn",
    "NORTH: D2/B2 at 20.00: refused (flat tire)",
    "SOUTH: D4/B4 at 30.00 and 1 other: came after bidding closed",
  ]
}

test "three refusals are the reason for all but late and withdrawn bids" {
  held = Award { run: run("R2,07:00,10:00,A,B"), crew: crew("SOUTH D9 B4"), price: price(1) }
  var auction = auction_of([early], [held])
  for bus in 1..=6 { place_bid(edit auction, "R1", "NORTH D1 B{bus}", 10) }
  for number in 2..=4 {
    award_runs(edit auction)
    refuse(edit auction, "NORTH", number, "sick")
  }

  auction.hear(
    code("NORTH"),
    :withdraw(Withdrawal { run: code("R1"), driver: code("D1"), bus: code("B6") }),
  )
  place_bid(edit auction, "R1", "NORTH D1 B7", 10)
  auction.lose(code("NORTH"), "exited")
  expect reasons_for(auction, "R1") == [
    "NORTH: D1/B1 at 10.00 and 2 others: refused (sick)",
    "NORTH: D1/B4 at 10.00 and 1 other: the garage has refused this run 3 times",
    "NORTH: D1/B6 at 10.00: withdrawn",
    "NORTH: D1/B7 at 10.00: came after bidding closed",
    "SOUTH: no bid before bidding closed",
  ]
}

test "a clash names the run that's in the way" {
  held = Award { run: run(early), crew: crew("NORTH D1 B1"), price: price(1) }
  night = Award { run: run("N1,24:00,33:00,A,B"), crew: crew("NORTH D7 B7"), price: price(1) }
  var auction = Auction(
    book_of([held], [Neighbor { day: day("2027-01-06"), offset: -1440, award: night }]),
    [run("R2,08:00,10:00,A,B"), run("R3,09:00,10:00,A,B")],
    [code("NORTH")],
    Timing { bid_time: 30s, answer_time: 20s },
  )
  place_bid(edit auction, "R2", "NORTH D1 B2", 5)
  place_bid(edit auction, "R2", "NORTH D7 B2", 5)
  place_bid(edit auction, "R3", "NORTH D2 B1", 5)
  award_runs(edit auction)
  expect reasons_for(auction, "R2") == [
    "NORTH: D1/B2 at 5.00: driver D1 has run R1, 06:00-09:00",
    "NORTH: D7/B2 at 5.00: driver D7 has run N1, 24:00-33:00 on 2027-01-06",
  ]
  expect reasons_for(auction, "R3") == [
    "NORTH: D2/B1 at 5.00: bus B1 has run R1, 06:00-09:00, which leaves too little time to travel",
  ]
}

test "the first duty in the way comes after a clash with an award, and before a planner's exit" {
  held = Award { run: run("R2,07:00,10:00,A,B"), crew: crew("SOUTH D9 B9"), price: price(1) }
  duties = [
    duty("D1,12:00,13:00,A,A"),
    duty("D1,09:10,10:00,A,A"),
    duty("D1,05:00,09:00,A,A"),
    Duty { ..duty("D2,22:00,30:01,A,A"), day: day("2027-01-06"), offset: -1440 },
  ]
  var auction = auction_in(book_of([held], duties: duties), [early])
  for words in ["NORTH D1 B9", "NORTH D1 B1", "SOUTH D2 B2"] {
    place_bid(edit auction, "R1", words, 5)
  }

  auction.lose(code("NORTH"), "exited")
  award_runs(edit auction)
  expect reasons_for(auction, "R1") == [
    "NORTH: D1/B9 at 5.00: bus B9 has run R2, 07:00-10:00",
    "NORTH: D1/B1 at 5.00: driver D1 has a duty, 09:10-10:00, which leaves too little time to travel",
    "SOUTH: D2/B2 at 5.00: driver D2 has a duty, 22:00-30:01 on 2027-01-06",
  ]
}

test "a good bid may have had nobody to confirm it, or no time" {
  var auction = auction_of([early, "R2,07:00,10:00,A,B"])
  place_bid(edit auction, "R1", "NORTH D1 B1", 10)
  place_bid(edit auction, "R2", "SOUTH D2 B2", 10)
  place_bid(edit auction, "R2", "NORTH D3 B3", 20)
  award_runs(edit auction)
  refuse(edit auction, "SOUTH", 2, "")
  expect reasons_for(auction, "R2") == [
    "NORTH: D3/B3 at 20.00: the session ended before it could be awarded",
    "SOUTH: D2/B2 at 10.00: refused",
  ]

  auction.expire_waits(50s)
  expect reasons_for(auction, "R2")[0].ends_with(": the garage has left another award unanswered")
  auction.lose(code("NORTH"), "exited")
  expect reasons_for(auction, "R2")[0].ends_with(": its planner exited")
}
