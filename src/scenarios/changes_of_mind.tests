// Garages that confirm an award which was given back, or refuse one from an earlier session.
import server/scenarios { CommandResult, kill, power_loss, run_command, start_command, wait }
import ./fake_planner { Inboxes, Received }
import ./sample_desk { set_desk, set_runs, with_desk }

with Received = Inboxes {}

const offer = "offer 2027-01-07 runs.csv"
const run_41 = "41,06:00,09:30,A,A"

// NORTH refuses award 1 and then confirms it, and SOUTH gets the run.
fn set_change_of_mind() {
  set_desk("bid 41 D1 B1 10|done|award|refuse|confirm", "bid 41 D2 B2 20|done|award|confirm")
  set_runs([run_41])
}

test "a confirmation after a refusal is in every report until it's released" with scenarios {
  with_desk(() => {
    set_change_of_mind()
    for _ in 0..2 {
      result = run_command(offer)
      expect result.exit_code == 3
      expect result.stdout == """
        2027-01-07: 1 covered, 1 flagged, 0 gaps

        FLAGGED: ask the garage, and then confirm or release the award
        award  run  hours        garage  driver  bus   cost  status
            1  41   06:00-09:30  NORTH   D1      B1   10.00  given back, but then confirmed

        WARNINGS
        NORTH confirmed award 1 after it was given back. Tell it not to send D1/B1 on run 41, and then release the award

        COVERED
        award  run  hours        garage  driver  bus   cost  status
            2  41   06:00-09:30  SOUTH   D2      B2   20.00  confirmed

        """
      expect run_command("confirm 2027-01-07 1") == CommandResult {
        exit_code: 2,
        stderr: "cover: award 1 has been refused or released already\n",
      }
    }

    expect run_command("release 2027-01-07 1") == CommandResult {
      stdout: """
        award  run  hours        garage  driver  bus   cost  status
            1  41   06:00-09:30  NORTH   D1      B1   10.00  released by the dispatcher

        """,
    }

    expect run_command(offer).exit_code == 0
  })
}

test "a confirmation after a refusal is still flagged after a crash" with scenarios {
  with_desk(() => {
    set_desk("bid R1 D1 B1 5|done|award|refuse|sleep 1|confirm", "bid R1 D2 B2 9|done")
    _ = start_command(offer)
    wait(5s)
    if each(false, true) { kill() } else { power_loss() }

    expect run_command("confirm 2027-01-07 2").exit_code == 0
    set_desk("refuse 1|done", "done")
    result = run_command(offer)
    expect result.exit_code == 3 and result.stdout.contains("  given back, but then confirmed\n")
  })
}

test "both garages change their minds in a later session" with scenarios {
  with_desk(() => {
    set_change_of_mind()
    expect run_command(offer).exit_code == 3 and run_command("release 2027-01-07 1").exit_code == 0

    set_runs([run_41, "52,07:00,10:00,A,A"])
    set_desk(
      "confirm 1|bid 52 D1 B1 30|done|award|confirm",
      "refuse 2|bid 52 D2 B2 5|done|award|confirm",
    )
    result = run_command(offer)
    expect result.stdout == """
      2027-01-07: 1 covered, 2 flagged, 0 gaps

      FLAGGED: ask the garage, and then confirm or release the award
      award  run  hours        garage  driver  bus   cost  status
          1  41   06:00-09:30  NORTH   D1      B1   10.00  given back, but then confirmed
          2  41   06:00-09:30  SOUTH   D2      B2   20.00  refused after its session

      WARNINGS
      NORTH confirmed award 1 after it was given back. Tell it not to send D1/B1 on run 41, and then release the award

      COVERED
      award  run  hours        garage  driver  bus   cost  status
          3  52   07:00-10:00  NORTH   D1      B1   30.00  confirmed

      """
    expect result.exit_code == 3
    expect run_command("awards 2027-01-07") == CommandResult {
      stdout: """
        award  run  hours        garage  driver  bus   cost  status
            1  41   06:00-09:30  NORTH   D1      B1   10.00  given back, but then confirmed
            2  41   06:00-09:30  SOUTH   D2      B2   20.00  refused after its session
            3  52   07:00-10:00  NORTH   D1      B1   30.00  confirmed

        """,
    }
  })
}

test "only the dispatcher can undo the refusal of an earlier session's award" with scenarios {
  with_desk(() => {
    set_desk("bid R1 D1 B1 5|done|award|confirm", "done")
    expect run_command(offer).stdout.contains("1 covered")

    set_desk("refuse 1|refuse 1|confirm 1|done", "done")
    result = run_command(offer)
    expect result.exit_code == 3 and result.stdout.contains("0 covered, 1 flagged, 1 gap")
    expect result.stdout.contains(
      "NORTH: ignored 1 line from its planner, starting with an answer to award 1, which is from an earlier session. Ask the garage about it\n"
    )

    expect run_command("confirm 2027-01-07 1").exit_code == 0
    set_desk("done", "done")
    expect run_command(offer).stdout.contains("1 covered, 0 flagged, 1 gap")
  })
}
