import exec { FakeExec, FakeStreams, Script, Scripts }
import io
import system { FakeDisk }
import ./samples { code }

with Exec, Scripts = FakeExec.new(), Net = FakeStreams.new()
with Fs, Disk, FileInfo, FileControl = FakeDisk.new()

fn start_north(script: Script) -> Planners {
  Exec.register("sh", script, ["plan north"])
  var planners = Planners()
  planners.start(GarageSetup { name: code("NORTH"), planner: "plan north" }, ".", "north.log")
  planners
}

fn Planners.events_to_the_end(edit self) -> List<Text> {
  var seen = List<Text>()
  while not @have_all_ended() {
    @wait()
    for event in @take_events() {
      seen.push(match event {
        :line(garage, line) => "{garage}: {line.utf8_lossy()}"
        :line_too_long(garage) => "{garage} said too much"
        :log_cut(garage) => "{garage} logged too much"
        :ended(garage, how) => "{garage} {how}"
      })
    }
  }

  seen
}

test "lines are put together from pieces, and the last needs no newline" {
  var planners =
    start_north(Script { steps: [:stdout("o"), :sleep(1s), :stdout("ne\r\n \ntwo")], code: 3 })
  expect planners.events_to_the_end() == ["NORTH: one", "NORTH: two", "NORTH exited with code 3"]
}

test "two planners' lines aren't mixed, and each gets only its own" {
  var planners =
    start_north(Script { steps: [:stdout("no"), :sleep(2s), :stdout("rth\n"), :read_to_end] })
  south = Script { steps: [:sleep(1s), :stdout("so"), :sleep(2s), :stdout("uth\n"), :read_to_end] }
  Exec.register("sh", south, ["plan south"])
  planners.start(GarageSetup { name: code("SOUTH"), planner: "plan south" }, ".", "south.log")
  planners.send_to_all("all\n")
  planners.send(code("SOUTH"), "you\n")
  planners.dismiss(10s)

  expect planners.events_to_the_end()
    == ["NORTH: north", "NORTH exited", "SOUTH: south", "SOUTH exited"]
  expect Exec.stdin_of(0) == "all\n" and Exec.stdin_of(1) == "all\nyou\n"
}

test "a line that's too long is skipped" {
  var planners =
    start_north(Script { steps: [:stdout("x".repeat(max_line_bytes + 1) + "\nnext\n")] })
  expect planners.events_to_the_end() == ["NORTH said too much", "NORTH: next", "NORTH exited"]
}

test "a planner gets what was sent before its input is closed" {
  var planners = start_north(Script { steps: [:read_to_end, :stdout("bye\n")] })
  planners.send_to_all("all\n")
  planners.send(code("NORTH"), "you\n")
  planners.dismiss(2s)
  expect planners.events_to_the_end() == ["NORTH: bye", "NORTH exited"]
  expect Exec.stdin_of(0) == "all\nyou\n"
}

test "a planner that won't leave is killed" {
  var planners = start_north(Script { steps: [:sleep(24h)], ignores_signals: true })
  planners.dismiss(2s)
  expect planners.events_to_the_end() == ["NORTH was stopped"]
  expect Exec.signals.has(:term) and Exec.signals.has(:kill)
}

test "a planner that can't start has ended" {
  var planners = start_north(Script { runnable: false })
  planners.send_to_all("anyone?\n")
  expect planners.events_to_the_end() == ["NORTH couldn't be started"]
}

test "a session adds the first 1 MiB of a planner's errors to its log, and the planner goes on" {
  io.save("north.log", "earlier\n")
  (most, extra) = ("x".repeat(1_048_575), each("", "z"))
  var planners = start_north(Script {
    steps: [
      :stderr(most),
      :sleep(1s),
      :stderr("y{extra}"),
      :sleep(1s),
      :stderr(extra),
      :stdout("hi\n"),
    ],
  })

  warnings: List<Text> = if extra.is_empty() { [] } else { ["NORTH logged too much"] }
  expect planners.events_to_the_end() == warnings + ["NORTH: hi", "NORTH exited"]
  expect io.read_text("north.log") == "earlier\n{most}y"
}

test "a planner is still heard when its log can't be written" {
  var planners = start_north(Script { steps: [:stderr("oops\n"), :stdout("hi\n")] })
  Fs.free_bytes = 0
  expect planners.events_to_the_end() == ["NORTH: hi", "NORTH exited"]
}

test "a planner isn't started if its log can't be opened" {
  io.make_folders("north.log")
  var planners = start_north(Script {})
  expect planners.events_to_the_end() == ["NORTH couldn't be started (it's a folder)"]
}
