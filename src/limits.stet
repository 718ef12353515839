// The desk's limits on a driver's hours.
import json { Json }
import ./runs { ClockTime, Piece }

pub type Limit = Int where 1 <= it <= 1440

pub data Limits {
  work_minutes: Limit? = none,
  spread_minutes: Limit? = none,
  rest_minutes: Limit? = none,
}

pub Limits is Json { null_is_none = false }

// One driver's pieces on one service day, added up by their written times.
pub data Workload { first: ClockTime, last: ClockTime, work: Int }

// Returns none if there are no pieces.
pub fn Workload.of(pieces: [Piece]) -> Workload? {
  claim (result is none) == pieces.is_empty()
  claim if result is some(total) {
    total.work == work_in(pieces)
      and (every piece in pieces {
        total.first.minute <= piece.start.minute and piece.end.minute <= total.last.minute
      })
      and (any piece in pieces { piece.start == total.first })
      and any piece in pieces { piece.end == total.last }
  }

  Workload {
    first: (try pieces.min_by(piece => piece.start.minute)).start,
    last: (try pieces.max_by(piece => piece.end.minute)).end,
    work: pieces.sum(piece => piece.end.minute - piece.start.minute),
  }
}

pub fn Workload.spread(self) -> Int { @last.minute - @first.minute }

pub spec fn work_in(pieces: [Piece]) -> Int {
  pieces.sum(piece => piece.end.minute - piece.start.minute)
}

// Whether one driver may have all of these pieces on one service day.
pub spec fn Limits.allow(self, pieces: [Piece]) -> Bool {
  opaque

  (if @work_minutes is some(most) { work_in(pieces) <= most })
    and if @spread_minutes is some(widest) {
      every a in pieces {
        every b in pieces { b.end.minute - a.start.minute <= widest }
      }
    }
}

pub spec fn is_part_of(fewer: [Piece], all: [Piece]) -> Bool {
  work_in(fewer) <= work_in(all) and every piece in fewer { all.has(piece) }
}

// Taking pieces away never breaks a limit.
pub proof fn less_is_allowed(limits: Limits, fewer: [Piece], all: [Piece]) {
  require is_part_of(fewer, all)

  claim if limits.allow(all) { limits.allow(fewer) }
}

pub type Rule = work | spread | rest

pub data Breach { rule: Rule, minutes: Int, limit: Limit }

// Returns the limits that one driver's pieces on one service day break, with work before spread.
pub fn Limits.breaches(self, pieces: [Piece]) -> List<Breach> {
  claim result.is_empty() == @allow(pieces)

  var found = List<Breach>()
  total = Workload.of(pieces) else return found
  if @work_minutes is some(limit) and total.work > limit {
    found.push(Breach { rule: :work, minutes: total.work, limit })
  }

  if @spread_minutes is some(limit) and total.spread() > limit {
    found.push(Breach { rule: :spread, minutes: total.spread(), limit })
  }

  found
}
