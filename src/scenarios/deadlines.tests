// The time that garages get to bid and to answer, and what happens when it runs out.
import server/scenarios { run_command }
import ./fake_planner { Inboxes, Received }
import ./sample_desk { set_desk, with_desk }

with Received = Inboxes {}

const offer = "offer 2027-01-07 runs.csv"

test "bids are taken for the whole of --bid-time, and no longer" with scenarios {
  (delay, winner) = each((59, "R1 SOUTH"), (61, "R1 NORTH"))
  with_desk(() => {
    set_desk(
      "bid R1 D1 B1 9|done|award|sleep 3|confirm",
      "sleep {delay}|bid R1 D2 B2 5|award|confirm",
    )
    expect run_command("{offer} --bid-time 60s --answer-time 10s").stdout.contains("1 covered")
    expect Received.awards == [winner]
  })
}

test "an answer is waited for during the whole of --answer-time" with scenarios {
  (delay, summary) = each((59, "1 covered, 0 flagged"), (65, "0 covered, 1 flagged"))
  with_desk(() => {
    set_desk("bid R1 D1 B1 9|award|sleep {delay}|confirm", "done")
    expect run_command("{offer} --bid-time 10s --answer-time 60s").stdout.contains(summary)
  })
}

test "an answer that comes as the session ends is saved" with scenarios {
  with_desk(() => {
    set_desk("bid R1 D1 B1 5|done|award|sleep 21|confirm", "done")
    expect run_command(offer).stdout.contains("1 covered, 0 flagged")
    expect run_command("awards 2027-01-07").stdout.ends_with("  confirmed\n")
  })
}

test "an unanswered award goes to nobody else until the dispatcher releases it" with scenarios {
  north = "bid R1 D1 B1 5|done|award|{each("sleep 3600", "exit 1", "withdraw R1 D1 B1", "say ok")}"
  with_desk(() => {
    set_desk(north, "bid R1 D2 B2 9|done|award|confirm")
    for _ in 0..2 {
      result = run_command(offer)
      expect result.exit_code == 3 and result.stdout.contains("0 covered, 1 flagged, 1 gap")
      expect Received.awards == ["R1 NORTH"]
    }

    expect run_command("release 2027-01-07 1").exit_code == 0
    set_desk("done", "bid R1 D2 B2 9|done|award|confirm")
    expect run_command(offer).stdout.contains("1 covered, 0 flagged, 1 gap")
    expect Received.awards == ["R1 NORTH", "R1 SOUTH"]
  })
}
