// These tests run the real `cover offer` on a simulated machine, against fake planners.
import tasks
import server/scenarios {
  CommandResult, kill, power_loss, set_disk_fault, run_command, start_command, wait,
}
import ./fake_planner { Inboxes, Received }
import ./sample_desk { set_desk, set_runs, with_desk }

with Received = Inboxes {}

const offer = "offer 2027-01-07 runs.csv"

test "both runs are covered, though both garages offer one driver" with scenarios {
  with_desk(() => {
    set_desk(
      "bid R1 D1 B1 5|bid R1 D2 B2 50|done|award|confirm",
      "bid R2 D1 B3 20|done|award|confirm",
    )
    expect run_command(offer) == CommandResult {
      stdout: """
        2027-01-07: 2 covered, 0 flagged, 0 gaps

        COVERED
        award  run  hours        garage  driver  bus   cost  status
            2  R1   06:00-09:00  NORTH   D2      B2   50.00  confirmed
            1  R2   07:00-10:00  SOUTH   D1      B3   20.00  confirmed

        """,
      stderr: "cover: taking bids for up to 30s\ncover: bidding has closed\n",
    }
  })
}

test "a refused run is reopened, and a late bid only shows up in a gap's reasons" with scenarios {
  with_desk(() => {
    set_desk(
      "bid R1 D1 B1 5|done|award|sleep 5|refuse",
      "bid R1 D2 B2 9|sleep 31|bid R2 D3 B3 1|award|confirm",
    )
    result = run_command(offer)
    expect result.exit_code == 1 and Received.awards == ["R1 NORTH", "R1 SOUTH"]
    expect result.stdout.starts_with("2027-01-07: 1 covered, 0 flagged, 1 gap\n")
    expect result.stdout.contains("SOUTH: D3/B3 at 1.00: came after bidding closed\n")
  })
}

test "an unanswered award goes to nobody else until the dispatcher releases it" with scenarios {
  north = "bid R1 D1 B1 5|done|award|{each("sleep 3600", "exit 1", "withdraw R1 D1 B1", "say ok")}"
  with_desk(() => {
    set_desk(north, "bid R1 D2 B2 9|done|award|confirm")
    for _ in 0..2 {
      result = run_command(offer)
      expect result.exit_code == 3 and result.stdout.contains("0 covered, 1 flagged, 1 gap")
      expect Received.awards == ["R1 NORTH"]
    }

    expect run_command("release 2027-01-07 1").exit_code == 0
    set_desk("done", "bid R1 D2 B2 9|done|award|confirm")
    expect run_command(offer).stdout.contains("1 covered, 0 flagged, 1 gap")
    expect Received.awards == ["R1 NORTH", "R1 SOUTH"]
  })
}

test "an answer that comes as the session ends is saved" with scenarios {
  with_desk(() => {
    set_desk("bid R1 D1 B1 5|done|award|sleep 21|confirm", "done")
    expect run_command(offer).stdout.contains("1 covered, 0 flagged")
    expect run_command("awards 2027-01-07").stdout.ends_with("  confirmed\n")
  })
}

test "a planner that fails or babbles is reported, and holds nobody up" with scenarios {
  with_desk(() => {
    set_desk("say hello|exit 7", "bid R1 D2 B2 9|done|award|confirm")
    result = run_command(offer)
    expect result.stdout.contains("1 covered") and scenarios.now() < 5_000
    expect result.stdout.contains("NORTH: its planner exited with code 7\n")
    expect result.stdout.contains("NORTH: ignored 1 line from its planner")
  })
}

test "a driver who's on last night's run isn't awarded this morning's" with scenarios {
  with_desk(() => {
    set_desk("bid R1 D1 B1 5|done|award|confirm", "done")
    set_runs(["R1,22:00,29:45,A,B"], "night.csv")
    expect run_command("offer 2027-01-06 night.csv").exit_code == 0
    expect run_command(offer).stdout.contains("driver D1 has run R1, 22:00-29:45 on 2027-01-06")
  })
}

test "the desk's travel times decide whether one driver can do both runs" with scenarios {
  minutes = each(10, 11)
  with_desk(() => {
    set_desk(
      "bid R1 D1 B1 5|bid R2 D1 B2 5|done|award|confirm|award|confirm",
      travel: """
        [\{"from":"B","to":"C","minutes":{minutes}},\{"from":"C","to":"B","minutes":1}]
        """,
      unlisted_minutes: 0,
    )
    set_runs(["R1,06:00,09:00,A,B", "R2,09:10,10:00,C,D"])
    result = run_command(offer)
    if minutes == 10 {
      expect result.exit_code == 0 and Received.awards == ["R1 NORTH", "R2 NORTH"]
    } else {
      expect result.exit_code == 1 and Received.awards == ["R1 NORTH"]
    }
  })
}

test "bids are taken for the whole of --bid-time, and no longer" with scenarios {
  (delay, winner) = each((59, "R1 SOUTH"), (61, "R1 NORTH"))
  with_desk(() => {
    set_desk(
      "bid R1 D1 B1 9|done|award|sleep 3|confirm",
      "sleep {delay}|bid R1 D2 B2 5|award|confirm",
    )
    expect run_command("{offer} --bid-time 60s --answer-time 10s").stdout.contains("1 covered")
    expect Received.awards == [winner]
  })
}

test "an answer is waited for during the whole of --answer-time" with scenarios {
  (delay, summary) = each((59, "1 covered, 0 flagged"), (65, "0 covered, 1 flagged"))
  with_desk(() => {
    set_desk("bid R1 D1 B1 9|award|sleep {delay}|confirm", "done")
    expect run_command("{offer} --bid-time 10s --answer-time 60s").stdout.contains(summary)
  })
}

test "a garage can't confirm, refuse or withdraw another's award" with scenarios {
  (step, warning) = each(
    (`say {\"type\":\"confirm\",\"award\":1}`, "an answer to award 1, which it wasn't sent"),
    (`say {\"type\":\"refuse\",\"award\":1}`, "an answer to award 1, which it wasn't sent"),
    ("withdraw R1 D1 B1", "the withdrawal of a bid for run R1 that it hadn't made"),
  )
  with_desk(() => {
    set_desk("bid R1 D1 B1 5|done", "bid R1 D2 B2 9|done|sleep 1|{step}")
    result = run_command(offer)
    expect result.exit_code == 3 and Received.awards == ["R1 NORTH"]
    expect result.stdout.contains(
      "SOUTH: ignored 1 line from its planner, starting with {warning}\n"
    )
    expect run_command("awards 2027-01-07").stdout.ends_with("  unanswered\n")
  })
}

const run_41 = "41,06:00,09:30,A,A"

// NORTH refuses award 1 and then confirms it, and SOUTH gets the run.
fn set_change_of_mind() {
  set_desk("bid 41 D1 B1 10|done|award|refuse|confirm", "bid 41 D2 B2 20|done|award|confirm")
  set_runs([run_41])
}

test "a confirmation after a refusal is in every report until it's released" with scenarios {
  with_desk(() => {
    set_change_of_mind()
    for _ in 0..2 {
      result = run_command(offer)
      expect result.exit_code == 3
      expect result.stdout == """
        2027-01-07: 1 covered, 1 flagged, 0 gaps

        FLAGGED: ask the garage, and then confirm or release the award
        award  run  hours        garage  driver  bus   cost  status
            1  41   06:00-09:30  NORTH   D1      B1   10.00  given back, but then confirmed

        WARNINGS
        NORTH confirmed award 1 after it was given back. Tell it not to send D1/B1 on run 41, and then release the award

        COVERED
        award  run  hours        garage  driver  bus   cost  status
            2  41   06:00-09:30  SOUTH   D2      B2   20.00  confirmed

        """
      expect run_command("confirm 2027-01-07 1") == CommandResult {
        exit_code: 2,
        stderr: "cover: award 1 has been refused or released already\n",
      }
    }

    expect run_command("release 2027-01-07 1") == CommandResult {
      stdout: """
        award  run  hours        garage  driver  bus   cost  status
            1  41   06:00-09:30  NORTH   D1      B1   10.00  released by the dispatcher

        """,
    }

    expect run_command(offer).exit_code == 0
  })
}

test "a confirmation after a refusal is still flagged after a crash" with scenarios {
  with_desk(() => {
    set_desk("bid R1 D1 B1 5|done|award|refuse|sleep 1|confirm", "bid R1 D2 B2 9|done")
    _ = start_command(offer)
    wait(5s)
    if each(false, true) { kill() } else { power_loss() }

    expect run_command("confirm 2027-01-07 2").exit_code == 0
    set_desk("refuse 1|done", "done")
    result = run_command(offer)
    expect result.exit_code == 3 and result.stdout.contains("  given back, but then confirmed\n")
  })
}

test "both garages change their minds in a later session" with scenarios {
  with_desk(() => {
    set_change_of_mind()
    expect run_command(offer).exit_code == 3 and run_command("release 2027-01-07 1").exit_code == 0

    set_runs([run_41, "52,07:00,10:00,A,A"])
    set_desk(
      "confirm 1|bid 52 D1 B1 30|done|award|confirm",
      "refuse 2|bid 52 D2 B2 5|done|award|confirm",
    )
    result = run_command(offer)
    expect result.stdout == """
      2027-01-07: 1 covered, 2 flagged, 0 gaps

      FLAGGED: ask the garage, and then confirm or release the award
      award  run  hours        garage  driver  bus   cost  status
          1  41   06:00-09:30  NORTH   D1      B1   10.00  given back, but then confirmed
          2  41   06:00-09:30  SOUTH   D2      B2   20.00  refused after its session

      WARNINGS
      NORTH confirmed award 1 after it was given back. Tell it not to send D1/B1 on run 41, and then release the award

      COVERED
      award  run  hours        garage  driver  bus   cost  status
          3  52   07:00-10:00  NORTH   D1      B1   30.00  confirmed

      """
    expect result.exit_code == 3
    expect run_command("awards 2027-01-07") == CommandResult {
      stdout: """
        award  run  hours        garage  driver  bus   cost  status
            1  41   06:00-09:30  NORTH   D1      B1   10.00  given back, but then confirmed
            2  41   06:00-09:30  SOUTH   D2      B2   20.00  refused after its session
            3  52   07:00-10:00  NORTH   D1      B1   30.00  confirmed

        """,
    }
  })
}

test "only the dispatcher can undo the refusal of an earlier session's award" with scenarios {
  with_desk(() => {
    set_desk("bid R1 D1 B1 5|done|award|confirm", "done")
    expect run_command(offer).stdout.contains("1 covered")

    set_desk("refuse 1|refuse 1|confirm 1|done", "done")
    result = run_command(offer)
    expect result.exit_code == 3 and result.stdout.contains("0 covered, 1 flagged, 1 gap")
    expect result.stdout.contains(
      "NORTH: ignored 1 line from its planner, starting with an answer to award 1, which is from an earlier session. Ask the garage about it\n"
    )

    expect run_command("confirm 2027-01-07 1").exit_code == 0
    set_desk("done", "done")
    expect run_command(offer).stdout.contains("1 covered, 0 flagged, 1 gap")
  })
}

test "a refusal counts though its reason is in Latin-1" with scenarios {
  refusal = `{\"type\":\"refuse\",\"award\":1,\"reason\":\"pneu%20crev%E9\"}%0A`
  with_desk(() => {
    set_desk("bid 41 D1 B1 10|done|award|confirm|write {refusal}", "done")
    set_runs([run_41])
    result = run_command(offer)
    expect result.stdout == """
      2027-01-07: 0 covered, 0 flagged, 1 gap

      GAPS
      41 06:00-09:30 from A to A
        NORTH: D1/B1 at 10.00: refused (pneu crev\u{fffd})
        SOUTH: no bid

      """
    expect result.exit_code == 1
  })
}

// A step that refuses the award in a line which can't be read.
fn garbled_refusal(number: Int) -> Text {
  `say {\"type\":\"refuse\",\"reason\":503,\"award\":` + "{number}}"
}

test "a refusal that can't be read flags all of its garage's cover, from any session"
    with scenarios {
  with_desk(() => {
    set_desk(
      "bid 41 D1 B1 10|bid 63 D1 B1 30|done|award|confirm|award|confirm|{garbled_refusal(1)}",
      "bid 52 D2 B2 20|done|award|confirm",
    )
    set_runs([run_41, "52,07:00,10:00,A,A", "63,12:00,14:00,A,A"])
    first = run_command(offer)
    expect first.stdout == """
      2027-01-07: 1 covered, 2 flagged, 0 gaps

      FLAGGED: ask the garage, and then confirm or release the award
      award  run  hours        garage  driver  bus   cost  status
          1  41   06:00-09:30  NORTH   D1      B1   10.00  possibly refused
          3  63   12:00-14:00  NORTH   D1      B1   30.00  possibly refused

      WARNINGS
      NORTH: ignored 1 line from its planner, starting with one that can't be read ("reason": must be a string)

      COVERED
      award  run  hours        garage  driver  bus   cost  status
          2  52   07:00-10:00  SOUTH   D2      B2   20.00  confirmed

      """
    expect first.exit_code == 3

    expect run_command("confirm 2027-01-07 3").stdout.ends_with("30.00  confirmed\n")
    again = run_command(offer)
    expect again.exit_code == 3 and again.stdout.contains("2 covered, 1 flagged, 0 gaps")

    set_runs(["74,08:00,09:00,A,A"])
    set_desk(
      "bid 74 D1 B9 5|done",
      "say \{'type':'Refuse','award':2}|bid 74 D3 B3 40|done|award|confirm",
    )
    later = run_command(offer)
    expect later.stdout == """
      2027-01-07: 2 covered, 2 flagged, 0 gaps

      FLAGGED: ask the garage, and then confirm or release the award
      award  run  hours        garage  driver  bus   cost  status
          1  41   06:00-09:30  NORTH   D1      B1   10.00  possibly refused
          2  52   07:00-10:00  SOUTH   D2      B2   20.00  possibly refused

      WARNINGS
      SOUTH: ignored 1 line from its planner, starting with one that can't be read (must be JSON, but has a syntax error at byte 1)

      COVERED
      award  run  hours        garage  driver  bus   cost  status
          4  74   08:00-09:00  SOUTH   D3      B3   40.00  confirmed
          3  63   12:00-14:00  NORTH   D1      B1   30.00  confirmed

      """
    expect later.exit_code == 3
  })
}

test "only a line that may be a refusal flags cover, and a later answer still counts"
    with scenarios {
  garbled = garbled_refusal(1)
  (steps, status) = each(
    ("confirm|{garbled}", "possibly refused"),
    ("confirm|sleep 1|write %FFrEfUsEd", "possibly refused"),
    ("confirm|say finished|say refusal", "confirmed"),
    ("confirm|{garbled}|confirm", "confirmed"),
    ("confirm|{garbled}|refuse", "refused (sick)"),
    ("confirm|{garbled}|withdraw 41 D1 B1", "withdrawn, but not refused"),
    ("{garbled}|exit 0", "unanswered"),
  )
  with_desk(() => {
    set_desk("bid 41 D1 B1 10|{garbled}|done|award|{steps}", "done")
    set_runs([run_41])
    expect run_command(offer).stdout.contains("NORTH: ignored") and scenarios.now() < 5_000
    expect run_command("awards 2027-01-07").stdout.ends_with("10.00  {status}\n")
  })
}

test "a run that's possibly refused goes to nobody else until it's released" with scenarios {
  // R2 is awarded first, and its refusal starts another round.
  north = "bid R1 D1 B1 5|done|award|confirm|{garbled_refusal(2)}|exit 1"
  south = "bid R1 D2 B2 9|bid R2 D3 B3 9|done|award|sleep 5|refuse"
  with_desk(() => {
    set_desk(north, south)
    for _ in 0..2 {
      result = run_command(offer)
      expect result.exit_code == 3 and result.stdout.contains("5.00  possibly refused\n")
      expect not Received.awards.has("R1 SOUTH")
    }

    expect run_command("release 2027-01-07 2").exit_code == 0
    set_desk("done", "bid R1 D2 B2 9|done|award|confirm")
    expect run_command(offer).stdout.contains("1 covered, 0 flagged, 1 gap")
  })
}

test "each session asks a garage three times for one run, and its other bids stand" with scenarios {
  bids = List.filled_by(5, at => "bid 41 D1 B{at + 1} {at + 11}|").join("")
  north = "{bids}bid 52 D1 B1 30|done|{"award|refuse|".repeat(3)}award|confirm"
  with_desk(() => {
    set_desk(north, "bid 41 D1 B9 50|done|award|refuse")
    set_runs([run_41, "52,07:00,10:00,A,A"])
    result = run_command(offer)
    expect result.exit_code == 1
    expect result.stdout == """
      2027-01-07: 1 covered, 0 flagged, 1 gap

      GAPS
      41 06:00-09:30 from A to A
        NORTH: D1/B1 at 11.00 and 2 others: refused (sick)
        NORTH: D1/B4 at 14.00 and 1 other: the garage has refused this run 3 times
        SOUTH: D1/B9 at 50.00: refused (sick)

      COVERED
      award  run  hours        garage  driver  bus   cost  status
          5  52   07:00-10:00  NORTH   D1      B1   30.00  confirmed

      """

    expect run_command("release 2027-01-07 5").exit_code == 0
    expect run_command(offer).exit_code == 1
    expect Received.awards.count(award => award == "41 NORTH") == 6
  })
}

test "runs that are all covered aren't offered again, and can't be changed" with scenarios {
  with_desk(() => {
    set_desk("bid R1 D1 B1 5|done|award|confirm", "bid R2 D2 B2 5|done|award|confirm")
    first = run_command(offer)
    expect first.exit_code == 0 and run_command(offer) == CommandResult { stdout: first.stdout }

    set_runs(["R1,06:00,09:30,A,B", "R2,07:00,10:00,A,B"])
    changed = run_command(offer)
    expect changed.exit_code == 2 and changed.stderr.contains("run R1 has changed since award 1")
    expect Received.awards.sorted() == ["R1 NORTH", "R2 SOUTH"]
  })
}

test "a confirmation that can't be saved isn't reported as cover" with scenarios {
  with_desk(() => {
    set_desk("bid R1 D1 B1 5|done|award|sleep {each(10, 21)}|confirm", "done")
    process = start_command(offer)
    wait(5s)
    set_disk_fault(:full)
    expect process.wait_for_exit(1m) == 2 and process.stdout().is_empty()

    set_disk_fault(:ok)
    expect run_command("awards 2027-01-07").stdout.ends_with("  unanswered\n")
  })
}

test "the dispatcher is warned when the ledger may show cover that was taken back" with scenarios {
  // After 20s, SOUTH's answer is overdue, and the planners have been dismissed.
  second_thoughts = "sleep {each(10, 21)}|{each("refuse", "withdraw R1 D1 B1")}"
  with_desk(() => {
    set_desk("bid R1 D1 B1 5|done|award|confirm|{second_thoughts}", "bid R2 D2 B2 5|done")
    process = start_command(offer)
    wait(5s)
    set_disk_fault(each(:full, :error))
    expect process.wait_for_exit(1m) == 2
    expect process.stderr().contains("check even the confirmed ones with the garages")
  })
}

test "a mistake in the runs stops it before anything is offered" with scenarios {
  with_desk(() => {
    set_desk("bid R1 D1 B1 5|done|award|confirm", "done")
    set_runs(["R1,06:00,09:00,A,B", "R2,07:00,10:00,A,B", "R3,7am,10:00,A,B"])
    result = run_command(offer)
    expect result.exit_code == 2 and result.stderr.contains("line 4") and Received.awards.is_empty()
  })
}

test "a signal during the bidding ends it with no awards" with scenarios {
  with_desk(() => {
    set_desk("bid R1 D1 B1 5|done|award|confirm", "sleep 3600")
    process = start_command(offer)
    wait(5s)
    process.signal(each(:int, :term, :hup))
    expect process.wait_for_exit(5s) == 1 and Received.awards.is_empty()
    expect process.stdout().contains("D1/B1 at 5.00: the session ended before it could be awarded")
  })
}

test "an award that's being saved when a signal comes is sent, and its answer counts"
    with scenarios {
  (answer, summary) = each(("confirm", "1 covered, 0 flagged"), ("refuse", "0 covered, 0 flagged"))
  with_desk(() => {
    set_desk("bid R1 D1 B1 5|sleep 10|done|award|{answer}", "bid R1 D2 B2 9|done")
    process = start_command(offer)
    wait(5s)
    set_disk_fault(:slow(4s))
    wait(7s)
    expect Received.awards.is_empty()
    process.signal(:int)
    expect process.wait_for_exit(1m) == 1 and Received.awards == ["R1 NORTH"]
    expect process.stdout().contains(summary) and process.stderr().contains("interrupted")
  })
}

test "after a signal, a refusal is recorded but not acted on, and silence is flagged"
    with scenarios {
  with_desk(() => {
    set_desk("bid R1 D1 B1 5|done|award|sleep 6|refuse", "bid R1 D2 B2 9|bid R2 D3 B3 9|done")
    process = start_command(offer)
    wait(5s)
    process.signal(:int)
    expect process.wait_for_exit(5s) == 3 and Received.awards.sorted() == ["R1 NORTH", "R2 SOUTH"]
    expect process.stdout().starts_with("2027-01-07: 0 covered, 1 flagged, 1 gap\n")
    expect run_command("awards 2027-01-07").stdout.contains("refused (sick)")
  })
}

test "an award that was out when the machine failed is flagged, and not offered again"
    with scenarios {
  with_desk(() => {
    set_desk("bid R1 D1 B1 5|done|award|sleep 10|confirm", "done")
    _ = start_command(offer)
    wait(5s)
    if each(false, true) { kill() } else { power_loss() }

    set_desk("done", "bid R1 D2 B2 9|bid R2 D1 B2 9|done|award|confirm")
    result = run_command(offer)
    expect result.exit_code == 3 and Received.awards == ["R1 NORTH"]
    expect result.stdout.contains("unanswered in an earlier session")
    expect result.stdout.contains("driver D1 has run R1")
  })
}

test "an award that can't be saved isn't sent" with scenarios {
  with_desk(() => {
    set_desk("bid R1 D1 B1 5|sleep 10|done|award|confirm", "done")
    process = start_command(offer)
    wait(5s)
    set_disk_fault(:full)
    expect process.wait_for_exit(1m) == 2 and Received.awards.is_empty()
  })
}

test "whatever fails, no run or driver reaches two garages" with scenarios {
  with_desk(() => {
    set_desk("bid R1 D1 B1 5|done|award|confirm", "done")
    _ = simulate(() => run_command(offer))
    north_was_told = Received.awards.has("R1 NORTH")

    // SOUTH now bids for the same run, and offers the same driver for one that overlaps it.
    set_desk("done", "bid R1 D2 B2 9|bid R2 D1 B3 9|done|award|confirm|award|confirm")
    result = run_command(offer)
    expect result.exit_code != 2
    if north_was_told { expect Received.awards == ["R1 NORTH"] }
  })
}

test "of two sessions at once, only one awards the run" with scenarios {
  thinking_time = each(0, 10)
  with_desk(() => {
    set_desk("bid R1 D1 B1 5|sleep {thinking_time}|done|award|confirm", "done")
    results = simulate(only: [], () => tasks.map_index(2, _ => run_command(offer)))
    expect Received.awards == ["R1 NORTH"]
    for result in results {
      expect result.stdout.contains("1 covered")
        or result.stderr.contains("another cover is at work")
    }
  })
}
