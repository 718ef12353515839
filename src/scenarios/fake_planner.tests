// A planner for scenario tests. Its command in desk.json is a list of steps, with | between them:
//
//     bid R1 D1 B1 10        withdraw R1 D1 B1        done
//     bid R1 D1 B1 10 2.5    bids with a cost for empty travel, after the one for overtime
//     award                  waits for an award, and notes it in Received
//     confirm, refuse        answers the latest award, or the one whose number follows
//     sleep 5                say TEXT                 exit 3
//     write caf%E9%0A        writes bytes that are percent-encoded
//
// After the last step it confirms nothing, and exits when its input closes.
import io
import json
import tasks

// The steps of a planner that makes these bids, and confirms whatever it wins.
pub fn confirming(bids: [Str]) -> Text {
  "{bids.map(bid => "bid {bid}|").join("")}done{"|award|confirm".repeat(bids.size)}"
}

pub fn play() -> u8 {
  follow_steps() catch _ { 99 }
}

fn follow_steps() -> u8 {
  var input = io.stdin(), award = 0
  _ = input.read_line()
  for step in Env.args()[1].text().split('|') {
    match step.words().list() {
      ["bid", run, driver, bus, overtime] => bid(run, driver, bus, overtime, "0")
      ["bid", run, driver, bus, overtime, travel] => bid(run, driver, bus, overtime, travel)
      ["withdraw", run, driver, bus] => say("\"withdraw\",{bid_fields(run, driver, bus)}")
      ["done"] => say("\"done\"")
      ["award"] => award = next_award(edit input) else return 0
      ["confirm"] => say("\"confirm\",\"award\":{award}")
      ["refuse"] => say("\"refuse\",\"award\":{award},\"reason\":\"sick\"")
      [answer, number] if answer is "confirm" | "refuse" => say("\"{answer}\",\"award\":{number}")
      ["sleep", seconds] =>
        _ = tasks.sleep(1s * (seconds.to_int() else panic("sleep takes a number")))
      ["say", text] => io.write_stdout("{text}\n")
      ["write", encoded] =>
        io.write_stdout(encoded.bytes.percent_decode() else panic("that isn't encoded"))
      ["exit", code] => return u8(code.to_int() else panic("exit takes a number"))
      else => panic("there's no such step")
    }
  }

  while next_award(edit input) is not none {}
  0
}

fn bid(run: Str, driver: Str, bus: Str, overtime: Str, empty_travel: Str) {
  costs = "\"overtime\":{overtime},\"empty_travel\":{empty_travel}"
  say("\"bid\",{bid_fields(run, driver, bus)},{costs}")
}

fn bid_fields(run: Str, driver: Str, bus: Str) -> Text {
  "\"run\":\"{run}\",\"driver\":\"{driver}\",\"bus\":\"{bus}\""
}

fn say(type_and_fields: Str) { io.write_stdout("\{\"type\":{type_and_fields}}\n") }

fn next_award(edit input: io.Reader) -> Int? {
  loop {
    notice = json.parse(try input.read_line())
    if notice.at("type").text() != "award" { continue }
    Received.add(Env.get("COVER_GARAGE")?.text() else "", notice.at("run").at("id").text())
    return notice.at("award").int()
  }
}

// What has reached the garages. It's kept apart from the machine, whose disk may fail.
pub port Received {
  add(garage: Str, run: Str)
}

pub shared type Inboxes { pub awards: List<Text> = [] }

pub Inboxes is Received {
  fn add(edit self, garage: Str, run: Str) { @awards.push("{run} {garage}") }
}
