// What the dispatcher reads: confirmed cover, flagged awards, gaps and the reasons for them.
import printf
import time
import unicode
import ./auction { Auction, Garage, Lot, Mistake, max_bids }
import ./awards { Award }
import ./codes { Code }
import ./gaps
import ./runs { Run }

// Awards are given by their numbers. They're all of the day's, and not only this session's.
data Sections { covered: List<Int>, flagged: List<Int>, gaps: List<Code> }

fn sections(auction: Auction) -> Sections {
  spec all = auction.book.awards

  // Only a confirmed award is cover, and any other that a garage may be counting on is flagged.
  claim every number: Int {
    result.covered.has(number) == (1 <= number <= all.size and all[number - 1].status is :confirmed)
  }

  claim every number: Int {
    result.flagged.has(number) == (1 <= number <= all.size and all[number - 1].is_flagged())
  }

  // Any other run that was offered is a gap.
  claim every id: Code {
    result.gaps.has(id)
      == (auction.lots.has(id) and not all.any(award => award.is_held() and award.run.id == id))
  }

  var covered = List<Int>(), flagged = List<Int>()
  for at, award in auction.book.awards {
    match award.status {
      :confirmed => covered.push(at + 1)
      :unanswered | :withdrawn | :disputed | :refused_late | :possibly_refused =>
        flagged.push(at + 1)
      :refused(_) | :released => {}
    }
  }

  Sections {
    covered,
    flagged,
    gaps: auction.lots.keys().filter(id => auction.book.holder(id) is none),
  }
}

pub type Outcome = all_covered | has_gaps | needs_attention

pub data Report { text: Text, outcome: Outcome }

// This depends only on the awards, which are saved, so the next session can't forget it.
pub spec fn needs_a_call(auction: Auction) -> Bool {
  any award in auction.book.awards { award.is_flagged() }
}

pub spec fn has_a_gap(auction: Auction) -> Bool {
  any id, _ in auction.lots { not auction.book.holds(id) }
}

pub spec fn is_covered(auction: Auction, run: Run) -> Bool {
  any award in auction.book.awards { award.run == run and award.status is :confirmed }
}

pub fn of_session(day: time.Date, auction: Auction) -> Report {
  claim (result.outcome is :needs_attention) == needs_a_call(auction)
  claim (result.outcome is :has_gaps) == (has_a_gap(auction) and not needs_a_call(auction))
  claim if result.outcome is :all_covered {
    every run: Run { not auction.accounts_for(run) or is_covered(auction, run) }
  }

  // Every gap is in the text, with its reasons.
  claim every id, lot in auction.lots {
    auction.book.holds(id) or result.text.contains(gap_entry(auction, lot))
  }

  found = sections(auction)
  gap_count = if found.gaps.size == 1 { "1 gap" } else { "{found.gaps.size} gaps" }
  var text = "{day}: {found.covered.size} covered, {found.flagged.size} flagged, {gap_count}\n"
  text += section(
    "FLAGGED: ask the garage, and then confirm or release the award",
    award_table(auction.book.awards, found.flagged, number => why_flagged(auction, number)),
  )
  text += section("GAPS", gap_list(auction, found.gaps))
  text += section("WARNINGS", warnings(auction).map(safe_line).join(""))
  text += section("COVERED", of_awards(auction.book.awards, found.covered))

  outcome: Outcome = if not found.flagged.is_empty() {
    :needs_attention
  } else if not found.gaps.is_empty() {
    :has_gaps
  } else {
    :all_covered
  }

  Report { text, outcome }
}

// Lists the awards that have these numbers.
pub fn of_awards(all: [Award], numbers: [Int]) -> Text {
  award_table(all, numbers, number => all[number - 1].status.describe())
}

fn section(title: Str, body: Str) -> Text {
  claim every part: Text { result.contains(part) or not body.contains(part) }

  if body.is_empty() { "" } else { "\n{title}\n{body}" }
}

// Some of the text is a planner's, which mustn't be able to forge a line or control the terminal.
fn safe_line(text: Str) -> Text { "{printf.replace_control_chars(text)}\n" }

// Lists the awards in the order that their runs start.
fn award_table(all: [Award], numbers: [Int], status: fn(Int) -> Text) -> Text {
  if numbers.is_empty() { return "" }
  var rows: List<List<Text>> = [
    ["award", "run", "hours", "garage", "driver", "bus", "cost", "status"],
  ]
  for number in numbers.sorted_by(number => all[number - 1].run.start.minute) {
    Award { run, crew, price, .. } = all[number - 1]
    rows.push([
      "{number}",
      "{run.id}",
      run.hours(),
      "{crew.garage}",
      "{crew.driver}",
      "{crew.bus}",
      "{price.total()}",
      status(number),
    ])
  }

  unicode.format_table(rows, [:right, :left, :left, :left, :left, :left, :right])
}

fn why_flagged(auction: Auction, number: Int) -> Text {
  award = auction.book.awards[number - 1]
  status = award.status.describe()
  if award.status is :disputed | :refused_late | :possibly_refused { return status }
  if number <= auction.book.inherited { return "{status} in an earlier session" }
  if auction.garages[award.crew.garage].ending is some(ending) {
    "{status}, and its planner {ending}"
  } else {
    status
  }
}

fn gap_list(auction: Auction, ids: [Code]) -> Text {
  claim every id in ids { result.contains(gap_entry(auction, auction.lots[id])) }

  var text = ""
  in_order = ids.sorted_by(id => auction.lots[id].run.start.minute)
  for at, id in in_order {
    invariant every done in in_order[..at] { text.contains(gap_entry(auction, auction.lots[done])) }

    entry = gap_entry(auction, auction.lots[id])
    proof joining_keeps_parts(text.bytes, entry.bytes)
    text += entry
  }

  text
}

fn gap_entry(auction: Auction, lot: Lot) -> Text {
  claim result.starts_with("{lot.run.id} ")
  claim every reason in gaps.reasons(auction, lot) { result.contains(reason_line(reason)) }

  var text = "{lot.run.id} {lot.run.hours()} from {lot.run.from} to {lot.run.to}\n"
  for reason in gaps.reasons(auction, lot) {
    proof joining_keeps_parts(text.bytes, reason_line(reason).bytes)
    text += reason_line(reason)
  }

  text
}

fn reason_line(reason: Str) -> Text { safe_line("  {reason}") }

proof fn joining_keeps_parts(first: [u8], second: [u8]) {
  claim (first + second).contains(second)
  claim every part: Text {
    if first.contains(part.bytes) or second.contains(part.bytes) {
      (first + second).contains(part.bytes)
    }
  }
}

fn warnings(auction: Auction) -> List<Text> {
  var lines = List<Text>()
  for at, award in auction.book.awards {
    if award.status is not :disputed { continue }
    Award { run, crew, .. } = award
    lines.push(
      "{crew.garage} confirmed award {at + 1} after it was given back. Tell it not to send {crew.driver}/{crew.bus} on run {run.id}, and then release the award"
    )
  }

  for name, garage in auction.garages {
    if garage.ending is some(ending) { lines.push("{name}: its planner {ending}") }
    if garage.first_mistake is some(first) {
      count = garage.mistakes.with_noun("line", "lines")
      lines.push("{name}: ignored {count} from its planner, starting with {describe(first)}")
    }

    if garage.is_log_cut { lines.push("{name}: its log was cut at 1 MiB") }
  }

  lines
}

fn describe(mistake: Mistake) -> Text {
  match mistake {
    :unreadable(why) => "one that can't be read ({why})"
    :not_offered(run) => "one about run {run}, which wasn't offered"
    :too_many_bids => "a bid over the limit of {max_bids}"
    :no_such_bid(run) => "the withdrawal of a bid for run {run} that it hadn't made"
    :no_such_award(number) => "an answer to award {number}, which it wasn't sent"
    :earlier_award(number) =>
      "an answer to award {number}, which is from an earlier session. Ask the garage about it"
  }
}
