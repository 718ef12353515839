// Bids, and the awards that are made from them.
import json { Json }
import ./codes { Code }
import ./runs { Run }

pub type Money = Decimal(2)

// The limit is far above any real cost, and keeps sums from overflowing.
pub type Cost = Money where 0 <= it <= 1_000_000_000

// A driver and a bus, as one garage offers them.
pub data Crew { garage: Code, driver: Code, bus: Code }

pub Crew is Ordered

pub data Price { overtime: Cost, empty_travel: Cost }

pub fn Price.total(self) -> Money { @overtime + @empty_travel }

pub data Bid { crew: Crew, price: Price }

pub type Status =
  // An award begins like this, so one that a crash interrupts needs no repair to be flagged.
  | unanswered
  | confirmed
  // The garage withdrew the bid, without refusing the award.
  | withdrawn
  | refused(Text)
  // The dispatcher took it back.
  | released
  // The garage confirmed it after it was refused or released, and may still send a bus.
  | disputed
  // The garage refused it during a later session. It stays held until the dispatcher settles it.
  | refused_late
  // It was confirmed, and then the garage sent a line that couldn't be read and may be a refusal.
  | possibly_refused

// The ledger keeps the name that it has always had for that status.
pub Status is Json { withdrawn as "in_doubt" }

pub fn Status.describe(self) -> Text {
  match self {
    :unanswered => "unanswered"
    :confirmed => "confirmed"
    :withdrawn => "withdrawn, but not refused"
    :refused(reason) => if reason.is_blank() { "refused" } else { "refused ({reason})" }
    :released => "released by the dispatcher"
    :disputed => "given back, but then confirmed"
    :refused_late => "refused after its session"
    :possibly_refused => "possibly refused"
  }
}

pub data Award { run: Run, crew: Crew, price: Price, status: Status = :unanswered }

// Whether the award keeps its run, driver and bus from other bids.
pub fn Award.is_held(self) -> Bool {
  claim result == (@status is not :refused(_) | :released | :disputed)

  match @status {
    :unanswered | :confirmed | :withdrawn | :refused_late | :possibly_refused => true
    :refused(_) | :released | :disputed => false
  }
}

// Whether the dispatcher has to ask the garage about the award.
pub spec fn Award.is_flagged(self) -> Bool { @status is not :confirmed | :refused(_) | :released }

// Whether the award is cover, or its garage's word alone could make it so.
pub spec fn Award.could_cover(self) -> Bool {
  @status is :unanswered | :confirmed | :withdrawn | :possibly_refused
}

pub fn Crew.shares_with(self, other: Crew) -> Bool { @driver == other.driver or @bus == other.bus }
