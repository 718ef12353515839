// Sessions that meet a failing disk, a kill, a power cut or another session.
import tasks
import server/scenarios { kill, power_loss, run_command, set_disk_fault, start_command, wait }
import ./fake_planner { Inboxes, Received }
import ./sample_desk { set_desk, with_desk }

with Received = Inboxes {}

const offer = "offer 2027-01-07 runs.csv"

test "an award that can't be saved isn't sent" with scenarios {
  with_desk(() => {
    set_desk("bid R1 D1 B1 5|sleep 10|done|award|confirm", "done")
    process = start_command(offer)
    wait(5s)
    set_disk_fault(:full)
    expect process.wait_for_exit(1m) == 2 and Received.awards.is_empty()
  })
}

test "a confirmation that can't be saved isn't reported as cover" with scenarios {
  with_desk(() => {
    set_desk("bid R1 D1 B1 5|done|award|sleep {each(10, 21)}|confirm", "done")
    process = start_command(offer)
    wait(5s)
    set_disk_fault(:full)
    expect process.wait_for_exit(1m) == 2 and process.stdout().is_empty()

    set_disk_fault(:ok)
    expect run_command("awards 2027-01-07").stdout.ends_with("  unanswered\n")
  })
}

test "the dispatcher is warned when the ledger may show cover that was taken back" with scenarios {
  // After 20s, SOUTH's answer is overdue, and the planners have been dismissed.
  second_thoughts = "sleep {each(10, 21)}|{each("refuse", "withdraw R1 D1 B1")}"
  with_desk(() => {
    set_desk("bid R1 D1 B1 5|done|award|confirm|{second_thoughts}", "bid R2 D2 B2 5|done")
    process = start_command(offer)
    wait(5s)
    set_disk_fault(each(:full, :error))
    expect process.wait_for_exit(1m) == 2
    expect process.stderr().contains("check even the confirmed ones with the garages")
  })
}

test "an award that was out when the machine failed is flagged, and not offered again"
    with scenarios {
  with_desk(() => {
    set_desk("bid R1 D1 B1 5|done|award|sleep 10|confirm", "done")
    _ = start_command(offer)
    wait(5s)
    if each(false, true) { kill() } else { power_loss() }

    set_desk("done", "bid R1 D2 B2 9|bid R2 D1 B2 9|done|award|confirm")
    result = run_command(offer)
    expect result.exit_code == 3 and Received.awards == ["R1 NORTH"]
    expect result.stdout.contains("unanswered in an earlier session")
    expect result.stdout.contains("driver D1 has run R1")
  })
}

test "whatever fails, no run or driver reaches two garages" with scenarios {
  with_desk(() => {
    set_desk("bid R1 D1 B1 5|done|award|confirm", "done")
    _ = simulate(() => run_command(offer))
    north_was_told = Received.awards.has("R1 NORTH")

    // SOUTH now bids for the same run, and offers the same driver for one that overlaps it.
    set_desk("done", "bid R1 D2 B2 9|bid R2 D1 B3 9|done|award|confirm|award|confirm")
    result = run_command(offer)
    expect result.exit_code != 2
    if north_was_told { expect Received.awards == ["R1 NORTH"] }
  })
}

test "of two sessions at once, only one awards the run" with scenarios {
  thinking_time = each(0, 10)
  with_desk(() => {
    set_desk("bid R1 D1 B1 5|sleep {thinking_time}|done|award|confirm", "done")
    results = simulate(only: [], () => tasks.map_index(2, _ => run_command(offer)))
    expect Received.awards == ["R1 NORTH"]
    for result in results {
      expect result.stdout.contains("1 covered")
        or result.stderr.contains("another cover is at work")
    }
  })
}
