// These tests run the real program on a simulated machine, at a desk with rosters and limits.
import server/scenarios { CommandResult, run_command, write_file }
import ./fake_planner { Inboxes, Received }
import ./main

with Received = Inboxes {}

const offer = "offer 2027-02-02 runs.csv"

fn with_desk(scene: fn()) {
  scenarios.run(main.main, autostart: false, other_programs: _ => fake_planner.play(), scene)
}

// The steps of a planner that makes these bids, and confirms whatever it wins.
fn confirming(bids: [Str]) -> Text {
  "{bids.map(bid => "bid {bid}|").join("")}done{"|award|confirm".repeat(bids.size)}"
}

fn set_desk(north: Str, south: Str, limits: Str = "") {
  garages =
    "[\{\"name\":\"north\",\"planner\":\"{north}\"},\{\"name\":\"south\",\"planner\":\"{south}\"}]"
  rest = if limits.is_empty() { "" } else { ",\"driver_limits\":{limits}" }
  write_file("desk.json", "\{\"garages\":{garages},\"unlisted_travel_minutes\":30{rest}}")
}

fn set_runs(rows: [Str]) {
  write_file("runs.csv", "run,start,end,from,to\n{rows.join("\n")}\n")
}

fn set_roster(day: Str, rows: [Str]) {
  write_file("roster/{day}.csv", "driver,start,end,from,to\n{rows.join("\n")}\n")
}

test "a driver who's on duty loses a run to a dearer bid" with scenarios {
  (day, row) = each(("2027-02-02", "d1,05:00,06:01,a,a"), ("2027-02-01", "D1,22:00,29:31,A,B"))
  with_desk(() => {
    set_desk(confirming(["41 D1 B1 10"]), confirming(["41 D2 B2 20"]))
    set_runs(["41,06:00,10:00,A,A"])
    set_roster(day, [row])
    expect run_command(offer).exit_code == 0 and Received.awards == ["41 SOUTH"]
  })
}

test "a roster that can't be read stops `offer` before any planner starts" with scenarios {
  with_desk(() => {
    set_desk(confirming(["41 D1 B1 10"]), "done")
    set_runs(["41,06:00,10:00,A,A"])
    set_roster("2027-02-01", ["D1,22:00,06:30,A,A"])
    result = run_command(offer)
    expect result.exit_code == 2 and result.stdout.is_empty()
    expect result.stderr.contains("2027-02-01.csv") and Received.awards.is_empty()
    expect scenarios.read_file("ledger/2027-02-02.NORTH.log") is none
  })
}

test "an award stands whatever the roster becomes, and other commands don't read it"
    with scenarios {
  with_desk(() => {
    set_desk("bid 41 D1 B1 10|done", "done")
    set_runs(["41,06:00,10:00,A,A"])
    expect run_command(offer).exit_code == 3

    set_roster("2027-02-02", ["D1,05:00,23:00,A,A"])
    expect run_command("confirm 2027-02-02 1").exit_code == 0
    expect run_command(offer).exit_code == 0

    set_roster("2027-02-02", ["D1,5am,11pm,A,A"])
    for command in ["awards 2027-02-02", "confirm 2027-02-02 1", "release 2027-02-02 1"] {
      expect run_command(command).exit_code == 0
    }
  })
}
