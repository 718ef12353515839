// The garages' planners, as child processes that take and give lines through pipes.
import children { Children }
import exec
import streams { LineReader }
import system
import ./codes { Code }
import ./desk { GarageSetup }
import ./logs { PlannerLog }

// Far longer than any message. Without it, a planner that ends no line could use up the memory.
const max_line_bytes = 1 << 20

pub type Event =
  | line(garage: Code, List<u8>)
  | line_too_long(garage: Code)
  | log_cut(garage: Code)
  // The text follows "its planner", as in "exited with code 1".
  | ended(garage: Code, how: Text)

pub unique type Planners {
  processes: Children<Code>,
  readers: Map<Code, LineReader> = Map(),
  logs: Map<Code, PlannerLog> = Map(),
}

pub fn Planners.new() -> Planners { Planners { processes: Children<Code>.new(system.no_limit) } }

// Starts the planner in `folder`, with its errors going to `log`. If it can't be started, that's
// reported as its ending.
pub fn Planners.start(edit self, garage: GarageSetup, folder: Path, log: Path) {
  options = exec.Start {
    input: :pipe,
    output: :pipe,
    error: :pipe,
    folder,
    settings: [exec.any_env("COVER_GARAGE", "{garage.name}")],
    // It doesn't get the terminal's Ctrl-C, and nothing that it starts outlives it or this program.
    group: :tree(0s),
  }

  started: exec.StartResult = {
    @logs[garage.name] = PlannerLog.open(log)
    exec.start(exec.any_program("sh", ["-c", garage.planner]), options)
  } catch e {
    :failed(e.reason)
  }

  if not @processes.add(garage.name, started, stop: exec.StopOptions { grace: 1s }) {
    panic("a desk lists each garage once")
  }

  @readers[garage.name] = LineReader.new(max_line_bytes)
}

// Queues the line, so that a planner which doesn't read holds nobody up. One that has closed its
// input misses the line, and is then like any other that doesn't answer.
pub fn Planners.send(edit self, garage: Code, line: Str) {
  claim before Children<Code>.send(_, to, sent) { to == garage and sent == line.bytes }
  claim Children<Code>.send.calls.size == 1

  _ = @processes.send(garage, line)
}

pub fn Planners.send_to_all(edit self, line: Str) {
  for garage, _ in @readers { _ = @processes.send(garage, line) }
}

// Closes the planners' input, which tells them that the session is over. Those that are still
// running after `patience` get SIGTERM, and then SIGKILL.
pub fn Planners.dismiss(edit self, patience: Duration) {
  for garage, _ in @readers {
    @processes.close(garage)
    @processes.set_time_limit(garage, patience)
  }
}

pub fn Planners.have_all_ended(self) -> Bool { @processes.is_empty() }

// Waits until there's something for `take_events`. Canceling it loses nothing.
pub fn Planners.wait(edit self) { @processes.wait() }

pub fn Planners.take_events(edit self) -> List<Event> {
  var events = List<Event>()
  while @processes.next() is some(event) {
    match take event {
      :output(garage, bytes) => @split_lines(garage, bytes, false, edit events)
      :exited(garage, result) => {
        @split_lines(garage, [], true, edit events)
        events.push(:ended(garage, describe(result.status)))
      }
      :error(garage, bytes) => {
        edit log = @logs.get(garage) else panic("every planner that started has a log")
        was_cut = log.is_cut
        log.add(bytes)
        if log.is_cut and not was_cut { events.push(:log_cut(garage)) }
      }
      :writable(_) => {}
    }
  }

  events
}

fn Planners.split_lines(
  edit self,
  garage: Code,
  take bytes: List<u8>,
  is_last: Bool,
  edit events: List<Event>,
) {
  edit reader = @readers.get(garage) else panic("every planner has a reader")
  loop {
    has_line = reader.next_from_buffer(edit bytes, is_last) catch _ {
      events.push(:line_too_long(garage))
      continue
    }

    if not has_line { return }
    if not reader.line().trim().is_empty() { events.push(:line(garage, reader.line())) }
  }
}

fn describe(status: exec.ExitStatus) -> Text {
  match status {
    :exited(0) => "exited"
    :exited(code) => "exited with code {code}"
    :killed(signal) => "was killed by signal {signal}"
    :not_runnable => "couldn't be started"
    :failed(cause) => "couldn't be started ({cause})"
    :needs_terminal => "needed the terminal"
    :timed_out | :too_large | :canceled => "was stopped"
  }
}
