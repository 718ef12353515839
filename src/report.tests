import ./samples { auction_of, award_runs, code, confirm, crew, day, place_bid, price, refuse, run }

const early = "R1,06:00,09:00,A,B"

fn report_of(auction: Auction) -> Report { of_session(day("2027-01-07"), auction) }

test "a report has what needs doing first" {
  var auction = auction_of(["R3,08:00,11:00,C,D", "R2,07:00,10:00,A,B", early])
  place_bid(edit auction, "R1", "NORTH D1 B1", 10)
  place_bid(edit auction, "R2", "SOUTH D2 B2", 120.50)
  place_bid(edit auction, "R3", "SOUTH D1 B3", 5)
  place_bid(edit auction, "R9", "NORTH D1 B1", 10)
  auction.hear(code("NORTH"), :done)
  award_runs(edit auction)
  confirm(edit auction, "NORTH", 1)
  auction.lose(code("SOUTH"), "exited with code 1")

  expect report_of(auction).outcome == :needs_attention
  expect report_of(auction).text == """
    2027-01-07: 1 covered, 1 flagged, 1 gap

    FLAGGED: ask the garage, and then confirm or release the award
    award  run  hours        garage  driver  bus    cost  status
        2  R2   07:00-10:00  SOUTH   D2      B2   120.50  unanswered, and its planner exited with code 1

    GAPS
    R3 08:00-11:00 from C to D
      NORTH: no bid
      SOUTH: D1/B3 at 5.00: driver D1 has run R1, 06:00-09:00

    WARNINGS
    NORTH: ignored 1 line from its planner, starting with one about run R9, which wasn't offered
    SOUTH: its planner exited with code 1

    COVERED
    award  run  hours        garage  driver  bus   cost  status
        1  R1   06:00-09:00  NORTH   D1      B1   10.00  confirmed

    """
}

test "the outcome follows the award" {
  var auction = auction_of([early])
  place_bid(edit auction, "R1", "NORTH D1 B1", 10)
  expect report_of(auction).outcome == :has_gaps
  award_runs(edit auction)
  expect report_of(auction).outcome == :needs_attention
  confirm(edit auction, "NORTH", 1)
  expect report_of(auction).outcome == :all_covered
  refuse(edit auction, "NORTH", 1, "sick")
  expect report_of(auction).outcome == :has_gaps

  confirm(edit auction, "NORTH", 1)
  expect report_of(auction).outcome == :needs_attention
  expect report_of(auction).text.contains("NORTH confirmed award 1 after it was given back.")
}

test "disputes are warned of by number, and their status takes no suffix" {
  released = Award {
    run: run(early),
    crew: crew("SOUTH D2 B2"),
    price: price(1),
    status: :released,
  }

  var auction = auction_of([early], [released])
  place_bid(edit auction, "R1", "NORTH D1 B1", 10)
  award_runs(edit auction)
  refuse(edit auction, "NORTH", 2, "sick")
  confirm(edit auction, "NORTH", 2)
  for _ in 0..2 { confirm(edit auction, "SOUTH", 1) }
  auction.lose(code("NORTH"), "exited")
  expect report_of(auction).text == """
    2027-01-07: 0 covered, 2 flagged, 1 gap

    FLAGGED: ask the garage, and then confirm or release the award
    award  run  hours        garage  driver  bus   cost  status
        1  R1   06:00-09:00  SOUTH   D2      B2    1.00  given back, but then confirmed
        2  R1   06:00-09:00  NORTH   D1      B1   10.00  given back, but then confirmed

    GAPS
    R1 06:00-09:00 from A to B
      NORTH: D1/B1 at 10.00: given back, but then confirmed
      SOUTH: no bid before bidding closed

    WARNINGS
    SOUTH confirmed award 1 after it was given back. Tell it not to send D2/B2 on run R1, and then release the award
    NORTH confirmed award 2 after it was given back. Tell it not to send D1/B1 on run R1, and then release the award
    NORTH: its planner exited

    """
}

test "an earlier session's flag stays up, even if its run and its garage are no longer listed" {
  held = Award { run: run(early), crew: crew("WEST D1 B1"), price: price(1) }
  found = report_of(auction_of([], [held]))
  expect found.outcome == :needs_attention
    and found.text.contains("unanswered in an earlier session")
}

test "a planner's words can't forge a line of the report" {
  var auction = auction_of([early])
  place_bid(edit auction, "R1", "NORTH D1 B1", 10)
  award_runs(edit auction)
  refuse(edit auction, "NORTH", 1, "no\nCOVERED\u{1b}[2J")
  text = report_of(auction).text
  expect not text.contains("\nCOVERED") and not text.contains("\u{1b}")

  listed = of_awards(auction.book.awards, [1])
  expect listed.lines().size == 2 and not listed.contains("\u{1b}")
}
