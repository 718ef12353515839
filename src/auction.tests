import ./samples { auction_of, bid, code, crew, place_bid, price, run }

const early = "R1,06:00,09:00,A,B"
const overlapping = "R2,07:00,10:00,A,B"

// Closes the bidding if it's open, and describes the awards that can then be made.
fn Auction.next_winners(edit self) -> List<Text> {
  _ = @close_bidding_if_due(30s)
  @make_awards().map(number => {
    award = @book.awards[number - 1]
    "{award.run.id} {award.crew.garage} {award.crew.driver}"
  })
}

test "nothing is awarded until the deadline" {
  var auction = auction_of([early])
  place_bid(edit auction, "R1", "NORTH D1 B1", 10)
  auction.finish_bidding(code("NORTH"))
  expect not auction.close_bidding_if_due(29.999s) and auction.make_awards().is_empty()
  expect auction.close_bidding_if_due(30s) and auction.make_awards() == [1]
  expect not auction.close_bidding_if_due(31s) and auction.make_awards().is_empty()
}

test "bidding closes early once every garage has finished or gone" {
  var auction = auction_of([early])
  auction.finish_bidding(code("NORTH"))
  auction.lose(code("SOUTH"), "exited")
  expect auction.close_bidding_if_due(1s)
}

test "a bid that's late, withdrawn or from a planner that has ended doesn't win" {
  var auction = auction_of([early])
  place_bid(edit auction, "R1", "NORTH D1 B1", 1)
  place_bid(edit auction, "R1", "SOUTH D2 B2", 2)
  place_bid(edit auction, "R1", "NORTH D4 B4", 40)
  expect auction.withdraw_bid(code("R1"), crew("NORTH D1 B1")) is none
  auction.lose(code("SOUTH"), "exited")
  expect auction.close_bidding_if_due(30s)
  place_bid(edit auction, "R1", "NORTH D1 B1", 1)
  place_bid(edit auction, "R1", "NORTH D3 B3", 3)
  expect auction.next_winners() == ["R1 NORTH D4"]
}

test "a bid's price can change until the deadline, and not after it" {
  var auction = auction_of([early])
  place_bid(edit auction, "R1", "NORTH D1 B1", 50)
  place_bid(edit auction, "R1", "NORTH D1 B1", 20)
  expect auction.close_bidding_if_due(30s)
  place_bid(edit auction, "R1", "NORTH D1 B1", 99)
  expect auction.make_awards() == [1] and auction.book.awards[0].price == price(20)
}

test "a driver that two garages offer does only one of two overlapping runs" {
  var auction = auction_of([early, overlapping])
  place_bid(edit auction, "R1", "NORTH D1 B1", 10)
  place_bid(edit auction, "R2", "SOUTH d1 B2", 10)
  expect auction.next_winners() == ["R1 NORTH D1"]
}

test "a run that's held from an earlier session isn't offered, and keeps its driver" {
  held = Award { run: run(early), crew: crew("NORTH D1 B1"), price: price(1) }
  var auction = auction_of([early, overlapping], [held])
  expect auction.add_bid(code("R1"), bid("SOUTH D2 B2", 1)) == :not_offered(code("R1"))
  place_bid(edit auction, "R2", "SOUTH D1 B2", 1)
  place_bid(edit auction, "R2", "SOUTH D2 B2", 9)
  expect auction.next_winners() == ["R2 SOUTH D2"]
  expect auction_of(["R1,06:00,09:30,A,B"], [held]) fails ChangedRun { number: 1, .. }
}

test "a garage can't withdraw another's bid" {
  var auction = auction_of([early])
  place_bid(edit auction, "R1", "NORTH D1 B1", 10)
  expect auction.withdraw_bid(code("R1"), crew("SOUTH D1 B1")) == :no_such_bid(code("R1"))
  expect auction.next_winners() == ["R1 NORTH D1"]
}
