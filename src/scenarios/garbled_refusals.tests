// Refusals in lines that aren't UTF-8, or can't be read at all.
import server/scenarios { run_command }
import ./fake_planner { Inboxes, Received }
import ./sample_desk { set_desk, set_runs, with_desk }

with Received = Inboxes {}

const offer = "offer 2027-01-07 runs.csv"
const run_41 = "41,06:00,09:30,A,A"

// A step that refuses the award in a line which can't be read.
fn garbled_refusal(number: Int) -> Text {
  `say {\"type\":\"refuse\",\"reason\":503,\"award\":` + "{number}}"
}

test "a refusal counts though its reason is in Latin-1" with scenarios {
  refusal = `{\"type\":\"refuse\",\"award\":1,\"reason\":\"pneu%20crev%E9\"}%0A`
  with_desk(() => {
    set_desk("bid 41 D1 B1 10|done|award|confirm|write {refusal}", "done")
    set_runs([run_41])
    result = run_command(offer)
    expect result.stdout == """
      2027-01-07: 0 covered, 0 flagged, 1 gap

      GAPS
      41 06:00-09:30 from A to A
        NORTH: D1/B1 at 10.00: refused (pneu crev\u{fffd})
        SOUTH: no bid

      """
    expect result.exit_code == 1
  })
}

test "a refusal that can't be read flags all of its garage's cover, from any session"
    with scenarios {
  with_desk(() => {
    set_desk(
      "bid 41 D1 B1 10|bid 63 D1 B1 30|done|award|confirm|award|confirm|{garbled_refusal(1)}",
      "bid 52 D2 B2 20|done|award|confirm",
    )
    set_runs([run_41, "52,07:00,10:00,A,A", "63,12:00,14:00,A,A"])
    first = run_command(offer)
    expect first.stdout == """
      2027-01-07: 1 covered, 2 flagged, 0 gaps

      FLAGGED: ask the garage, and then confirm or release the award
      award  run  hours        garage  driver  bus   cost  status
          1  41   06:00-09:30  NORTH   D1      B1   10.00  possibly refused
          3  63   12:00-14:00  NORTH   D1      B1   30.00  possibly refused

      WARNINGS
      NORTH: ignored 1 line from its planner, starting with one that can't be read ("reason": must be a string)

      COVERED
      award  run  hours        garage  driver  bus   cost  status
          2  52   07:00-10:00  SOUTH   D2      B2   20.00  confirmed

      """
    expect first.exit_code == 3

    expect run_command("confirm 2027-01-07 3").stdout.ends_with("30.00  confirmed\n")
    again = run_command(offer)
    expect again.exit_code == 3 and again.stdout.contains("2 covered, 1 flagged, 0 gaps")

    set_runs(["74,08:00,09:00,A,A"])
    set_desk(
      "bid 74 D1 B9 5|done",
      "say \{'type':'Refuse','award':2}|bid 74 D3 B3 40|done|award|confirm",
    )
    later = run_command(offer)
    expect later.stdout == """
      2027-01-07: 2 covered, 2 flagged, 0 gaps

      FLAGGED: ask the garage, and then confirm or release the award
      award  run  hours        garage  driver  bus   cost  status
          1  41   06:00-09:30  NORTH   D1      B1   10.00  possibly refused
          2  52   07:00-10:00  SOUTH   D2      B2   20.00  possibly refused

      WARNINGS
      SOUTH: ignored 1 line from its planner, starting with one that can't be read (must be JSON, but has a syntax error at byte 1)

      COVERED
      award  run  hours        garage  driver  bus   cost  status
          4  74   08:00-09:00  SOUTH   D3      B3   40.00  confirmed
          3  63   12:00-14:00  NORTH   D1      B1   30.00  confirmed

      """
    expect later.exit_code == 3
  })
}

test "only a line that may be a refusal flags cover, and a later answer still counts"
    with scenarios {
  garbled = garbled_refusal(1)
  (steps, status) = each(
    ("confirm|{garbled}", "possibly refused"),
    ("confirm|sleep 1|write %FFrEfUsEd", "possibly refused"),
    ("confirm|say finished|say refusal", "confirmed"),
    ("confirm|{garbled}|confirm", "confirmed"),
    ("confirm|{garbled}|refuse", "refused (sick)"),
    ("confirm|{garbled}|withdraw 41 D1 B1", "withdrawn, but not refused"),
    ("{garbled}|exit 0", "unanswered"),
  )
  with_desk(() => {
    set_desk("bid 41 D1 B1 10|{garbled}|done|award|{steps}", "done")
    set_runs([run_41])
    expect run_command(offer).stdout.contains("NORTH: ignored") and scenarios.now() < 5_000
    expect run_command("awards 2027-01-07").stdout.ends_with("10.00  {status}\n")
  })
}

test "a run that's possibly refused goes to nobody else until it's released" with scenarios {
  // R2 is awarded first, and its refusal starts another round.
  north = "bid R1 D1 B1 5|done|award|confirm|{garbled_refusal(2)}|exit 1"
  south = "bid R1 D2 B2 9|bid R2 D3 B3 9|done|award|sleep 5|refuse"
  with_desk(() => {
    set_desk(north, south)
    for _ in 0..2 {
      result = run_command(offer)
      expect result.exit_code == 3 and result.stdout.contains("5.00  possibly refused\n")
      expect not Received.awards.has("R1 SOUTH")
    }

    expect run_command("release 2027-01-07 2").exit_code == 0
    set_desk("done", "bid R1 D2 B2 9|done|award|confirm")
    expect run_command(offer).stdout.contains("1 covered, 0 flagged, 1 gap")
  })
}
