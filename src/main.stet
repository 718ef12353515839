// cover: offers uncovered bus runs to the garages' planners, and keeps a ledger of the awards.
import cli
import error
import io
import sockets
import system
import time
import ./assignments { Assignment, Operands }
import ./auction { Auction, Timing }
import ./book { Book, Ruling, Terms }
import ./codes { Code }
import ./desk { Desk }
import ./hours
import ./ledger { Ledger }
import ./limits { Limits }
import ./logs { PlannerLog }
import ./planners
import ./report { Outcome, Report }
import ./rosters { Roster }
import ./runs { Run }
import ./session

// Only a session, or the dispatcher's ruling or assignment, changes the ledger.
claim never uses Ledger.save except [session.run, settle, assign]

claim never uses files except [
  files.read,
  Ledger.lock,
  Ledger.save,
  planners.Planners.start,
  PlannerLog.add,
]

// Finds cover for bus runs.
data Options {
  desk: cli.File?,  // the folder with desk.json and the ledger, if it isn't this one
  command: Subcommand,
}

Options is cli.Cli { desk as "--desk FOLDER", command as "COMMAND" }

type Subcommand =
  // offer the runs in a CSV file, and award them
  | offer(day: time.Date, runs: cli.File, Deadlines)
  | awards(day: time.Date)  // list a day's awards
  | hours(day: time.Date)  // list each driver's hours on a day, and any limits that they break
  | confirm(day: time.Date, award: Int)  // record that a garage has confirmed some other way
  | release(day: time.Date, award: Int)  // take an award back, so that its run can be offered again
  // record cover that a garage has agreed to by telephone
  | assign(day: time.Date, runs: cli.File, Operands)

type Wait = Duration where it > 0s, "must be more than 0s"

data Deadlines {
  bid_time: Wait = 30s,     // how long the garages have to bid
  answer_time: Wait = 20s,  // how long a winner has to confirm
}

Deadlines is cli.Cli {
  bid_time as "--bid-time TIME", answer_time as "--answer-time TIME"
}

// 2 is for a command that failed.
table exit_code(outcome: Outcome) -> u8 {
  :all_covered     => 0
  :has_gaps        => 1
  :needs_attention => 3
}

spec fn has_covered_every_run() -> Bool {
  any runs.parse returned listed {
    any session.run returned ended {
      every each in listed { report.is_covered(ended, each) }
    }
  }
}

fn read_runs(file: Path) -> List<Run> {
  text = io.read_text(file)
  runs.parse(text) catch e { fail error.other("{file.display()}: {e}") }
}

fn offer(setup: Desk, day: time.Date, file: Path, deadlines: Deadlines) -> Report {
  // The session starts from the day's ledger and the desk's travel times, with all of the file's
  // runs.
  claim before session.run(opened, _, held, _) {
    held.day == day
      and opened.book.terms.travel.has_same_trips(setup.travel)
      and (last Ledger.open_book returned saved and identical(opened.book, saved))
      and last runs.parse returned listed
      and every each in listed { opened.accounts_for(each) }
  }

  // Its bids are judged by the rosters of that day, and the desk's limits.
  claim before session.run(opened, _, _, _) {
    last rosters.load(_, rostered) returned roster
      and rostered == day
      and identical(opened.book.terms.roster, roster)
      and opened.book.terms.limits == setup.limits
  }

  // It waits for all of the desk's garages, for as long as the dispatcher said.
  claim before session.run(opened, _, _, _) {
    opened.timing.bid_time == deadlines.bid_time
      and opened.timing.answer_time == deadlines.answer_time
      and every garage in setup.garages { opened.may_still_bid(garage.name) }
  }

  claim if succeeds and result.outcome is :all_covered { has_covered_every_run() }
  claim if succeeds {
    last session.run returned ended
      and last report.of_session(_, reported) returned made
      and identical(reported, ended)
      and made == result
      and (result.outcome is :needs_attention) == report.needs_a_call(ended)
      and (result.outcome is :has_gaps)
        == (report.has_a_gap(ended) and not report.needs_a_call(ended))
  }

  claim io.printed() == []

  uncovered = read_runs(file)
  terms = setup.read_terms(day)
  locked = Ledger.lock(setup.ledger_folder(), day)
  opened = Auction(
    locked.open_book(terms),
    uncovered,
    setup.garages.map(garage => garage.name),
    Timing { bid_time: deadlines.bid_time, answer_time: deadlines.answer_time },
  )

  ended = sockets.receive_signals(
    [:int, :term, :hup],
    signals => session.run(opened, setup, locked, signals),
  ) catch e {
    fail error.other(
      "{e}. Awards may have gone out, and `cover awards` lists them. The last answers may not have been saved, so check even the confirmed ones with the garages"
    )
  }

  report.of_session(day, ended)
}

data NotSettled { day: time.Date, number: Int, why: book.Rejection }

NotSettled is Shown {
  fn text(self) -> Text {
    match @why {
      :no_such_award => "{@day} has no award {@number}"
      :given_back => "award {@number} has been refused or released already"
    }
  }
}

fn settle(setup: Desk, day: time.Date, number: Int, ruling: Ruling) -> Text {
  // A ruling is saved, and changes just the status of the award that it names.
  claim if succeeds { Ledger.save returned _ }
  claim before Ledger.save(held, now) {
    held.day == day
      and last Ledger.open_book returned was
      and book.differ_only_in_status(was.awards, now)
      and every at, award in now {
        if at != number - 1 {
          award == was.awards[at]
        } else if ruling is :confirm {
          award.status is :confirmed and was.awards[at].is_held()
        } else {
          award.status is :released
        }
      }
  }

  // A ruling adds no award, so it needs no duties or limits, and a damaged roster mustn't stop it.
  terms = Terms { travel: setup.travel, roster: Roster([]), limits: Limits {} }
  locked = Ledger.lock(setup.ledger_folder(), day)
  var day_book = locked.open_book(terms)
  if day_book.settle(number, ruling) is some(why) { fail NotSettled { day, number, why } }
  locked.save(day_book.awards)
  report.of_awards(day_book.awards, [number])
}

fn assign(setup: Desk, day: time.Date, file: Path, typed: Operands) -> Text {
  // It saves once if it succeeds, and not at all if it's turned down.
  claim succeeds == (Ledger.save returned _)
  claim Ledger.save.calls.size <= 1
  claim if fails { Ledger.save never called or Ledger.save failed _ }
  claim never uses programs

  // It saves the day's awards as they were, and after them the one that was asked for, which fits.
  claim before Ledger.save(held, now) {
    held.day == day
      and last Ledger.open_book returned was
      and last runs.parse returned listed
      and now.last() is some(added)
      and now == was.awards + [added]
      and added.status is :confirmed
      and typed.ask_for(added.run, added.crew, added.price)
      and listed.has(added.run)
      and (any garage in setup.garages { garage.name == added.crew.garage })
      and not was.holds(added.run.id)
      and was.could_take(added.run, added.crew)
  }

  // That's judged by the rosters of that day, and the desk's travel times and limits.
  claim before Ledger.save(_, _) {
    last Ledger.open_book returned was
      and last rosters.load(_, rostered) returned roster
      and rostered == day
      and identical(was.terms.roster, roster)
      and was.terms.travel.has_same_trips(setup.travel)
      and was.terms.limits == setup.limits
  }

  agreed = Assignment(typed, read_runs(file), setup.garages)
  terms = setup.read_terms(day)
  locked = Ledger.lock(setup.ledger_folder(), day)
  var day_book = locked.open_book(terms)
  number = agreed.add_to(edit day_book)
  locked.save(day_book.awards) catch e {
    fail error.other("{e}. The award may be in the ledger, so check with `cover awards`")
  }

  report.of_awards(day_book.awards, [number])
}

fn list_awards(setup: Desk, day: time.Date) -> Text {
  all = ledger.read_awards(setup.ledger_folder(), day)
  if all.is_empty() { return "{day} has no awards\n" }
  report.of_awards(all, List.filled_by(all.size, at => at + 1))
}

fn list_hours(setup: Desk, day: time.Date) -> hours.Listing {
  claim never uses files except [files.read]
  claim before ledger.read_book(_, opened, given) {
    opened == day
      and last rosters.load(_, rostered) returned roster
      and rostered == day
      and identical(given.roster, roster)
  }

  claim if succeeds {
    last ledger.read_book returned opened
      and opened.terms.limits == setup.limits
      and result.has_breach == not every driver: Code { hours.is_within_limits(opened, driver) }
  }

  terms = setup.read_terms(day)
  hours.of_day(day, ledger.read_book(setup.ledger_folder(), day, terms))
}

fn run(options: Options) -> u8 {
  claim before offer(setup) {
    last desk.load returned loaded
      and identical(setup.travel, loaded.travel)
      and setup.limits == loaded.limits
  }

  claim before assign(setup) {
    last desk.load returned loaded
      and identical(setup.travel, loaded.travel)
      and setup.limits == loaded.limits
  }

  // Only the dispatcher's own command confirms or releases an award for a garage.
  claim before Book.settle(_, number, ruling) {
    match options.command {
      :confirm(_, named) => number == named and ruling is :confirm
      :release(_, named) => number == named and ruling is :release
      :offer(_, _, _) | :awards(_) | :hours(_) | :assign(_, _, _) => false
    }
  }

  // Nor does anything else add an award that's confirmed already.
  claim before Book.add_confirmed(_, added, crew, price) {
    options.command is :assign(_, _, typed) and typed.ask_for(added, crew, price)
  }

  // `assign` exits with 0 just when it has saved the award.
  claim if options.command is :assign(_, _, _) {
    (succeeds and result == 0) == (Ledger.save returned _)
  }

  // `offer` prints the report of its session, and its exit code tells the same story.
  claim if succeeds and options.command is :offer(_, _, _) {
    any session.run returned ended {
      result
          == (if report.needs_a_call(ended) { 3 } else if report.has_a_gap(ended) { 1 } else { 0 })
        and any report.of_session(_, reported) returned made {
          identical(reported, ended) and io.printed() == made.text.bytes
        }
    }
  }

  // It never says that all is well while a run in the file has no confirmed driver and bus.
  claim if succeeds and options.command is :offer(_, _, _) and result == 0 {
    has_covered_every_run()
  }

  // `hours` exits with 3 just when some driver breaks one of the desk's limits.
  claim if succeeds and options.command is :hours(_) {
    any ledger.read_book returned opened {
      (last desk.load returned loaded and opened.terms.limits == loaded.limits)
        and result
          == if every driver: Code { hours.is_within_limits(opened, driver) } { 0 } else { 3 }
    }
  }

  // Every command needs desk.json, so that the wrong folder can't pass for an empty ledger.
  setup = desk.load(options.desk?.path() else ".")
  (text, code): (Text, u8) = match options.command {
    :offer(day, file, deadlines) => {
      made = offer(setup, day, file.path(), deadlines)
      (made.text, exit_code(made.outcome))
    }
    :awards(day) => (list_awards(setup, day), 0)
    :hours(day) => {
      listed = list_hours(setup, day)
      (listed.text, if listed.has_breach { 3 } else { 0 })
    }
    :confirm(day, number) => (settle(setup, day, number, :confirm), 0)
    :release(day, number) => (settle(setup, day, number, :release), 0)
    :assign(day, file, typed) => (assign(setup, day, file.path(), typed), 0)
  }

  io.write_stdout(text) catch e {
    if options.command is not :assign(_, _, _) { fail e }

    // A 2 would tell the dispatcher that the cover wasn't recorded.
    return io.report(0, "cover: the award was saved, but couldn't be printed: {e}")
  }

  code
}

fn main() -> u8 {
  claim run called or cli.read<Options> failed _
  claim every run returned code { result == code }
  claim if run failed _ { result == 2 }

  options = cli.read<Options>("cover") catch e { return cli.report(e) }
  run(options) catch e {
    message: Text = "{e}"
    io.report(2, "cover: {system.unquoted_line(message)}")
  }
}
