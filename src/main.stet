// cover: offers uncovered bus runs to the garages' planners, and keeps a ledger of the awards.
import cli
import io
import system
import time
import ./book { Ruling }
import ./desk { Desk }
import ./ledger { Ledger }
import ./report

// Finds cover for bus runs.
data Options {
  desk: cli.File?,  // the folder with desk.json and the ledger, if it isn't this one
  command: Subcommand,
}

Options is cli.Cli { desk as "--desk FOLDER", command as "COMMAND" }

type Subcommand =
  | awards(day: time.Date)               // list a day's awards
  | confirm(day: time.Date, award: Int)  // record that a garage has confirmed some other way
  | release(day: time.Date, award: Int)  // take an award back, so that its run can be offered again

data NotSettled { day: time.Date, number: Int, why: book.Rejection }

NotSettled is Shown {
  fn text(self) -> Text {
    match @why {
      :no_such_award => "{@day} has no award {@number}"
      :given_back => "award {@number} has been refused or released already"
    }
  }
}

fn settle(setup: Desk, ledger_folder: Path, day: time.Date, number: Int, ruling: Ruling) -> Text {
  locked = Ledger.lock(ledger_folder, day)
  var day_book = locked.open_book(setup.travel)
  if day_book.settle(number, ruling) is some(why) { fail NotSettled { day, number, why } }
  locked.save(day_book.awards)
  report.of_awards(day_book.awards, [number])
}

fn list_awards(ledger_folder: Path, day: time.Date) -> Text {
  all = ledger.read_awards(ledger_folder, day)
  if all.is_empty() { return "{day} has no awards\n" }
  report.of_awards(all, List.filled_by(all.size, at => at + 1))
}

fn run(options: Options) -> u8 {
  desk_folder: Path = options.desk?.path() else "."

  // Every command needs desk.json, so that the wrong folder can't pass for an empty ledger.
  setup = desk.load(desk_folder)
  ledger_folder: Path = "{desk_folder}/ledger"
  io.write_stdout(match options.command {
    :awards(day) => list_awards(ledger_folder, day)
    :confirm(day, number) => settle(setup, ledger_folder, day, number, :confirm)
    :release(day, number) => settle(setup, ledger_folder, day, number, :release)
  })

  0
}

fn main() -> u8 {
  options = cli.read<Options>("cover") catch e { return cli.report(e) }
  run(options) catch e {
    message: Text = "{e}"
    io.report(2, "cover: {system.unquoted_line(message)}")
  }
}
