// What passes between this program and a garage's planner: one JSON object on each line.
import json { Json }
import time
import ./awards { Award, Bid, Cost, Crew, Price }
import ./codes { Code }
import ./runs { Run }

// The planner's messages don't name its garage, so it can't speak for another.
pub type Message =
  | bid(NewBid)
  | withdraw(Withdrawal)
  | done
  | confirm(Confirmation)
  | refuse(Refusal)

Message is Json { tag = :member("type") }

pub data NewBid { run: Code, driver: Code, bus: Code, overtime: Cost, empty_travel: Cost }
pub data Withdrawal { run: Code, driver: Code, bus: Code }
pub data Confirmation { award: Int }
pub data Refusal { award: Int, reason: Text? }

pub fn NewBid.by(self, garage: Code) -> Bid {
  Bid {
    crew: Crew { garage, driver: @driver, bus: @bus },
    price: Price { overtime: @overtime, empty_travel: @empty_travel },
  }
}

pub fn Withdrawal.crew(self, garage: Code) -> Crew {
  claim result.garage == garage and result.driver == @driver and result.bus == @bus

  Crew { garage, driver: @driver, bus: @bus }
}

// Bytes that aren't UTF-8 are read as U+FFFD, so that a refusal isn't lost over its reason.
pub fn read(line: [u8]) -> Message { json.decode<Message>(line.utf8_lossy()) }

// Whether a line that can't be read may have been meant as a refusal.
pub fn may_be_refusal(line: [u8]) -> Bool { line.lower_ascii().contains("refuse") }

type Notice = call(Call) | closed | award(AwardNotice)

Notice is Json { tag = :member("type") }

data Call { day: time.Date, within_ms: time.Milliseconds, runs: List<Run> }

data AwardNotice {
  award: Int,
  day: time.Date,
  within_ms: time.Milliseconds,
  run: Run,
  driver: Code,
  bus: Code,
  overtime: Cost,
  empty_travel: Cost,
}

fn line_of(notice: Notice) -> Text { "{json.encode(notice)}\n" }

pub fn call_for_bids(day: time.Date, open: [Run], bid_time: Duration) -> Text {
  line_of(:call(Call { day, within_ms: bid_time, runs: copy open }))
}

pub fn bidding_closed() -> Text { line_of(:closed) }

pub fn award_notice(day: time.Date, number: Int, award: Award, answer_time: Duration) -> Text {
  line_of(:award(AwardNotice {
    award: number,
    day,
    within_ms: answer_time,
    run: award.run,
    driver: award.crew.driver,
    bus: award.crew.bus,
    overtime: award.price.overtime,
    empty_travel: award.price.empty_travel,
  }))
}
