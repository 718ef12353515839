// These tests run the real commands on a desk whose rosters and ledger are behind links.
import file_details
import io
import server/scenarios { main_host, read_file, run_command, write_file }
import ./fake_planner { Inboxes, Received }
import ./sample_desk { set_desk, set_roster, set_runs, with_desk }

with Received = Inboxes {}

const offer = "offer 2027-01-07 runs.csv"
const assign = "assign 2027-01-07 runs.csv 41 NORTH D1 B1 10"
const hours = "hours 2027-01-07"

fn set_bid_for_early_run() {
  set_desk("bid 41 D1 B1 10|done|award|confirm")
  set_runs(["41,01:00,04:00,A,A"])
}

fn link(at: Path, target: Path) {
  main_host().run_function(() => file_details.make_symlink(target, at))
}

fn rename(from: Path, to: Path) { main_host().run_function(() => io.rename(from, to)) }

fn expect_failure(command: Str, bad_path: Str) {
  result = run_command(command)
  expect result.exit_code == 2 and result.stdout.is_empty() and result.stderr.contains(bad_path)

  // Every planner that starts gets a log.
  expect read_file("ledger/2027-01-07.NORTH.log") is none
}

test "a broken link to the rosters doesn't drop their duties" with scenarios {
  with_desk(() => {
    set_bid_for_early_run()
    write_file("winter/2027-01-07.csv", "driver,start,end,from,to\nD1,00:00,12:00,A,A\n")
    link("roster", "winter")
    expect run_command(assign).stderr.contains("driver D1 has a duty")

    rename("winter", "winter-2027")
    expect_failure(each(offer, assign, hours), "roster")
  })
}

test "a file in place of the rosters' folder is refused" with scenarios {
  with_desk(() => {
    set_bid_for_early_run()
    write_file("roster", "driver,start,end,from,to\nD1,00:00,12:00,A,A\n")
    expect_failure(each(offer, assign, hours), "roster")
  })
}

test "a broken link in the ledger doesn't hide last night's award" with scenarios {
  with_desk(() => {
    set_bid_for_early_run()
    set_runs(["9,22:00,27:00,A,A"], "night.csv")
    expect run_command("assign 2027-01-06 night.csv 9 NORTH D1 B1 10").exit_code == 0
    rename("ledger/2027-01-06.json", "ledger/old.json")
    link("ledger/2027-01-06.json", "old.json")
    expect run_command(assign).stderr.contains("driver D1 has run 9")

    rename("ledger/old.json", "ledger/older.json")
    expect_failure(each(offer, assign, "awards 2027-01-06"), "2027-01-06.json")
    expect read_file("ledger/2027-01-07.json") is none
  })
}

// `reach` is how many days it reads on each side of its own.
table Command | arguments: Str         | reads_rosters: Bool | reach: Int | saves: Bool {
  offer       | offer                  | true                | 3          | true
  assign      | assign                 | true                | 3          | true
  hours       | hours                  | true                | 3          | false
  awards      | "awards 2027-01-07"    | false               | 0          | false
  confirm     | "confirm 2027-01-07 1" | false               | 3          | true
  release     | "release 2027-01-07 1" | false               | 3          | true
}

table Folder | extension: Str {
  roster     | "csv"
  ledger     | "json"
}

type Target = original | missing | broken_link | circle | below_a_file
type DaysAhead = Int where -4 <= it <= 4

const saved_day = """
  \{"awards":[\{"run":\{"id":"9","start":"12:00","end":"13:00","from":"A","to":"A"},
    "crew":\{"garage":"NORTH","driver":"D9","bus":"B9"},
    "price":\{"overtime":10.00,"empty_travel":0.00},"status":"confirmed"}]}
  """

test "a command fails just when it reads through a broken link, or saves a day that is a link" (
  command: Command,
  folder: Folder,
  days_ahead: DaysAhead?,
  target: Target,
) with scenarios {
  with_desk(() => {
    set_bid_for_early_run()
    for date in 3..=11 {
      set_roster("2027-01-{date.zero_pad(2)}", [])
      write_file("ledger/2027-01-{date.zero_pad(2)}.json", saved_day)
    }

    (parent, name): (Path, Text) = if days_ahead is some(days) {
      ("./{folder.name}", "2027-01-{(7 + days).zero_pad(2)}.{folder.extension}")
    } else {
      (".", folder.name)
    }

    rename("{parent}/{name}", "{parent}/moved")
    link("{parent}/broken", "gone")
    link("{parent}/circle", "circle")
    write_file("{parent.display()}/plain", "")
    link("{parent}/{name}", match target {
      :original => "moved"
      :missing => "gone"
      :broken_link => "broken"
      :circle => "circle"
      :below_a_file => "plain/gone"
    })

    is_read =
      (folder is :ledger or command.reads_rosters) and (days_ahead else 0).abs() <= command.reach
    if is_read and target is not :original {
      before = read_file("ledger/2027-01-07.json")
      expect_failure(command.arguments, name)
      expect read_file("ledger/2027-01-07.json") == before
    } else if folder is :ledger and days_ahead == 0 and command.saves {
      result = run_command(command.arguments)
      expect result.exit_code == 2 and result.stderr.contains("access is denied")
      expect read_file("ledger/moved") == saved_day and Received.awards.is_empty()
    } else {
      expect run_command(command.arguments).exit_code == 0
    }
  })
}
