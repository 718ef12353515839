// Ctrl-C and other signals during a session. test/processes.py sends real ones.
import server/scenarios { run_command, set_disk_fault, start_command, wait }
import ./fake_planner { Inboxes, Received }
import ./sample_desk { set_desk, with_desk }

with Received = Inboxes {}

const offer = "offer 2027-01-07 runs.csv"

test "a signal during the bidding ends it with no awards" with scenarios {
  with_desk(() => {
    set_desk("bid R1 D1 B1 5|done|award|confirm", "sleep 3600")
    process = start_command(offer)
    wait(5s)
    process.signal(each(:int, :term, :hup))
    expect process.wait_for_exit(5s) == 1 and Received.awards.is_empty()
    expect process.stdout().contains("D1/B1 at 5.00: the session ended before it could be awarded")
  })
}

test "an award that's being saved when a signal comes is sent, and its answer counts"
    with scenarios {
  (answer, summary) = each(("confirm", "1 covered, 0 flagged"), ("refuse", "0 covered, 0 flagged"))
  with_desk(() => {
    set_desk("bid R1 D1 B1 5|sleep 10|done|award|{answer}", "bid R1 D2 B2 9|done")
    process = start_command(offer)
    wait(5s)
    set_disk_fault(:slow(4s))
    wait(7s)
    expect Received.awards.is_empty()
    process.signal(:int)
    expect process.wait_for_exit(1m) == 1 and Received.awards == ["R1 NORTH"]
    expect process.stdout().contains(summary) and process.stderr().contains("interrupted")
  })
}

test "after a signal, a refusal is recorded but not acted on, and silence is flagged"
    with scenarios {
  with_desk(() => {
    set_desk("bid R1 D1 B1 5|done|award|sleep 6|refuse", "bid R1 D2 B2 9|bid R2 D3 B3 9|done")
    process = start_command(offer)
    wait(5s)
    process.signal(:int)
    expect process.wait_for_exit(5s) == 3 and Received.awards.sorted() == ["R1 NORTH", "R2 SOUTH"]
    expect process.stdout().starts_with("2027-01-07: 0 covered, 1 flagged, 1 gap\n")
    expect run_command("awards 2027-01-07").stdout.contains("refused (sick)")
  })
}
