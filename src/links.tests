// These tests run the real commands on a desk whose rosters and ledger are behind links.
import file_details
import io
import server/scenarios { main_host, read_file, run_command, write_file }
import ./fake_planner { Inboxes, Received }
import ./main

with Received = Inboxes {}

const offer = "offer 2027-01-07 runs.csv"
const assign = "assign 2027-01-07 runs.csv 41 NORTH D1 B1 10"
const hours = "hours 2027-01-07"

// NORTH bids D1 for run 41, which is at 01:00 to 04:00.
fn with_desk(scene: fn() fails io.Error) {
  scenarios.run(main.main, autostart: false, other_programs: _ => fake_planner.play(), () => {
    write_file("runs.csv", "run,start,end,from,to\n41,01:00,04:00,A,A\n")
    write_file(
      "desk.json",
      """
        \{"garages":[\{"name":"NORTH","planner":"bid 41 D1 B1 10|done|award|confirm"}],
         "unlisted_travel_minutes":30}
        """,
    )
    scene()
  })
}

fn link(at: Path, target: Path) {
  main_host().run_function(() => file_details.make_symlink(target, at))
}

fn rename(from: Path, to: Path) { main_host().run_function(() => io.rename(from, to)) }

fn expect_failure(command: Str, bad_path: Str) {
  result = run_command(command)
  expect result.exit_code == 2 and result.stdout.is_empty() and result.stderr.contains(bad_path)

  // Every planner that starts gets a log.
  expect read_file("ledger/2027-01-07.NORTH.log") is none
}

test "a broken link to the rosters doesn't drop their duties" with scenarios {
  with_desk(() => {
    write_file("winter/2027-01-07.csv", "driver,start,end,from,to\nD1,00:00,12:00,A,A\n")
    link("roster", "winter")
    expect run_command(assign).stderr.contains("driver D1 has a duty")

    rename("winter", "winter-2027")
    expect_failure(each(offer, assign, hours), "roster")
  })
}

test "a file in place of the rosters' folder is refused" with scenarios {
  with_desk(() => {
    write_file("roster", "driver,start,end,from,to\nD1,00:00,12:00,A,A\n")
    expect_failure(each(offer, assign, hours), "roster")
  })
}

test "a broken link in the ledger doesn't hide last night's award" with scenarios {
  with_desk(() => {
    write_file("night.csv", "run,start,end,from,to\n9,22:00,27:00,A,A\n")
    expect run_command("assign 2027-01-06 night.csv 9 NORTH D1 B1 10").exit_code == 0
    rename("ledger/2027-01-06.json", "ledger/old.json")
    link("ledger/2027-01-06.json", "old.json")
    expect run_command(assign).stderr.contains("driver D1 has run 9")

    rename("ledger/old.json", "ledger/older.json")
    expect_failure(each(offer, assign, "awards 2027-01-06"), "2027-01-06.json")
    expect read_file("ledger/2027-01-07.json") is none
  })
}
