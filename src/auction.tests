import ./samples { auction_of, bid, code, crew, place_bid, price, run }

const early = "R1,06:00,09:00,A,B"
const overlapping = "R2,07:00,10:00,A,B"

// Closes the bidding if it's open, and describes the awards that can then be made.
fn Auction.next_winners(edit self) -> List<Text> {
  _ = @close_bidding_if_due(30s)
  @make_awards(@propose_awards()).map(number => {
    award = @book.awards[number - 1]
    "{award.run.id} {award.crew.garage} {award.crew.driver}"
  })
}

test "nothing is awarded until the deadline" {
  var auction = auction_of([early])
  place_bid(edit auction, "R1", "NORTH D1 B1", 10)
  auction.finish_bidding(code("NORTH"))
  expect not auction.close_bidding_if_due(29.999s) and auction.propose_awards().is_empty()
  expect auction.close_bidding_if_due(30s) and auction.make_awards(auction.propose_awards()) == [1]
  expect not auction.close_bidding_if_due(31s) and auction.propose_awards().is_empty()
}

test "bidding closes early once every garage has finished or gone" {
  var auction = auction_of([early])
  auction.finish_bidding(code("NORTH"))
  auction.lose(code("SOUTH"), "exited")
  expect auction.close_bidding_if_due(1s)
}

test "a bid that's late, withdrawn or from a planner that has ended doesn't win" {
  var auction = auction_of([early])
  place_bid(edit auction, "R1", "NORTH D1 B1", 1)
  place_bid(edit auction, "R1", "SOUTH D2 B2", 2)
  place_bid(edit auction, "R1", "NORTH D4 B4", 40)
  expect auction.withdraw_bid(code("R1"), crew("NORTH D1 B1")) is none
  auction.lose(code("SOUTH"), "exited")
  expect auction.close_bidding_if_due(30s)
  place_bid(edit auction, "R1", "NORTH D1 B1", 1)
  place_bid(edit auction, "R1", "NORTH D3 B3", 3)
  expect auction.next_winners() == ["R1 NORTH D4"]
}

test "a bid's price can change until the deadline, and not after it" {
  var auction = auction_of([early])
  place_bid(edit auction, "R1", "NORTH D1 B1", 50)
  place_bid(edit auction, "R1", "NORTH D1 B1", 20)
  expect auction.close_bidding_if_due(30s)
  place_bid(edit auction, "R1", "NORTH D1 B1", 99)
  expect auction.make_awards(auction.propose_awards()) == [1]
    and auction.book.awards[0].price == price(20)
}

test "a driver that two garages offer does only one of two overlapping runs" {
  var auction = auction_of([early, overlapping])
  place_bid(edit auction, "R1", "NORTH D1 B1", 10)
  place_bid(edit auction, "R2", "SOUTH d1 B2", 10)
  expect auction.next_winners() == ["R1 NORTH D1"]
}

test "a run that's held from an earlier session isn't offered, and keeps its driver" {
  held = Award { run: run(early), crew: crew("NORTH D1 B1"), price: price(1) }
  var auction = auction_of([early, overlapping], [held])
  expect auction.add_bid(code("R1"), bid("SOUTH D2 B2", 1)) == :not_offered(code("R1"))
  place_bid(edit auction, "R2", "SOUTH D1 B2", 1)
  place_bid(edit auction, "R2", "SOUTH D2 B2", 9)
  expect auction.next_winners() == ["R2 SOUTH D2"]
  expect auction_of(["R1,06:00,09:30,A,B"], [held]) fails ChangedRun { number: 1, .. }
}

test "a garage can't withdraw another's bid" {
  var auction = auction_of([early])
  place_bid(edit auction, "R1", "NORTH D1 B1", 10)
  expect auction.withdraw_bid(code("R1"), crew("SOUTH D1 B1")) == :no_such_bid(code("R1"))
  expect auction.next_winners() == ["R1 NORTH D1"]
}

// NORTH has award 1, for R1, which was sent at 30s. SOUTH's bid for it was dearer.
fn awaiting_north() -> Auction {
  var auction = auction_of([early, overlapping])
  place_bid(edit auction, "R1", "NORTH D1 B1", 10)
  place_bid(edit auction, "R1", "SOUTH D2 B2", 20)
  expect auction.next_winners() == ["R1 NORTH D1"]
  auction.await_answer(1, 30s)
  auction
}

test "a confirmation ends the wait" {
  var auction = awaiting_north()
  expect auction.next_deadline() == 50s
  expect auction.answer(code("SOUTH"), 1, :confirm) == :no_such_award(1)
    and auction.next_deadline() == 50s
  expect auction.answer(code("NORTH"), 1, :confirm) is none and auction.next_deadline() is none
  expect auction.book.awards[0].status == :confirmed and auction.next_winners().is_empty()
}

test "a refused run goes to the next bid, and never back to the refused one" {
  var auction = awaiting_north()
  expect auction.answer(code("NORTH"), 1, :refuse("sick")) is none
  expect auction.next_winners() == ["R1 SOUTH D2"]
  expect auction.answer(code("SOUTH"), 2, :refuse("sick")) is none
  expect auction.next_winners().is_empty()
}

test "after a garage's third refusal of a run, its other bids for it are no options" {
  var auction = auction_of([early, overlapping])
  for bus in 1..=5 { place_bid(edit auction, "R2", "NORTH D1 B{bus}", 10) }
  for other in 6..=8 { place_bid(edit auction, "R2", "NORTH D{other} B{other}", 20) }
  place_bid(edit auction, "R2", "SOUTH D2 B9", 50)
  for driver in 2..=4 {
    place_bid(edit auction, "R1", "SOUTH D{driver} S{driver}", 10)
  }

  expect auction.next_winners() == ["R1 SOUTH D2", "R2 NORTH D1"]

  // Each award counts once, whatever else its garage says of it.
  for number in 2..=3 {
    for _ in 0..2 {
      expect auction.answer(code("NORTH"), number, :refuse("sick")) is none
    }

    expect auction.answer(code("NORTH"), number, :confirm) is none
    expect auction.next_winners() == ["R2 NORTH D1"]
  }

  expect auction.answer(code("NORTH"), 4, :refuse("sick")) is none
  expect auction.answer(code("SOUTH"), 1, :refuse("no bus")) is none
  expect auction.next_winners() == ["R2 SOUTH D2", "R1 SOUTH D3"]
}

test "a refusal frees the driver for a run that had lost out" {
  var auction = auction_of([early, overlapping])
  place_bid(edit auction, "R1", "NORTH D1 B1", 10)
  place_bid(edit auction, "R2", "SOUTH D1 B2", 10)
  expect auction.next_winners() == ["R1 NORTH D1"]
  expect auction.answer(code("NORTH"), 1, :refuse("no bus")) is none
  expect auction.next_winners() == ["R2 SOUTH D1"]
}

test "silence, an exit or a withdrawal doesn't pass an award to a second garage" {
  var auction = awaiting_north()
  event = each(1, 2, 3)
  match event {
    1 => {}
    2 => auction.lose(code("NORTH"), "exited")
    else => expect auction.withdraw_bid(code("R1"), crew("NORTH D1 B1")) is none
  }

  auction.expire_waits(50s)
  expect auction.next_winners().is_empty() and auction.next_deadline() is none
  expect auction.book.awards[0].status == if event == 3 { :withdrawn } else { :unanswered }
}

test "a garage that has missed a deadline wins nothing more until it answers" {
  var auction = auction_of([early, overlapping])
  place_bid(edit auction, "R1", "NORTH D1 B1", 10)
  place_bid(edit auction, "R2", "SOUTH D2 B2", 10)
  place_bid(edit auction, "R2", "NORTH D3 B3", 20)
  expect auction.next_winners() == ["R1 NORTH D1", "R2 SOUTH D2"]
  auction.await_answer(1, 30s)
  auction.expire_waits(49.999s)
  expect auction.next_deadline() == 50s

  auction.expire_waits(50s)
  expect auction.answer(code("SOUTH"), 2, :refuse("sick")) is none
    and auction.next_winners().is_empty()
  expect auction.answer(code("NORTH"), 1, :confirm) is none
    and auction.next_winners() == ["R2 NORTH D3"]
  expect auction.book.awards[0].status == :confirmed
}

test "a confirmation after a refusal is a dispute, and covers nothing" {
  var auction = awaiting_north()
  expect auction.answer(code("NORTH"), 1, :refuse("sick")) is none
  expect auction.answer(code("NORTH"), 1, :confirm) is none
  expect auction.book.awards[0].status == :disputed and auction.next_winners() == ["R1 SOUTH D2"]
}

test "a garage's mistakes are counted, and its other bids stand" {
  var auction = auction_of([early])
  place_bid(edit auction, "R9", "NORTH D1 B1", 10)
  auction.ignore(code("NORTH"), :unreadable("it isn't JSON"))
  place_bid(edit auction, "R1", "NORTH D1 B1", 10)
  north = auction.garages[code("NORTH")]
  expect north.mistakes == 2 and north.first_mistake == :not_offered(code("R9"))
  expect auction.next_winners() == ["R1 NORTH D1"]
}

test "a garage's first 100,000 different bids are kept, counting late and withdrawn ones" {
  var auction = auction_of([early, overlapping])
  for driver in 1..=99_997 { place_bid(edit auction, "R1", "NORTH D{driver} B1", 50) }
  for _ in 0..2 { place_bid(edit auction, "R2", "NORTH D1 B2", 50) }
  place_bid(edit auction, "R2", "NORTH D2 B2", 50)
  expect auction.withdraw_bid(code("R2"), crew("NORTH D2 B2")) is none
  expect auction.close_bidding_if_due(30s)

  expect auction.add_bid(code("R2"), bid("NORTH D3 B2", 1)) is none
  expect auction.add_bid(code("R2"), bid("NORTH D4 B2", 1)) == :too_many_bids
  expect auction.lots[code("R2")].bids.size == 3

  expect auction.add_bid(code("R2"), bid("NORTH D3 B2", 2)) is none
  expect auction.withdraw_bid(code("R2"), crew("NORTH D1 B2")) is none
  expect auction.add_bid(code("R2"), bid("SOUTH D4 B2", 1)) is none
}
