// The desk at which tests run the real program, on a simulated machine with fake planners.
import server/scenarios { write_file }
import ./fake_planner
import ../main

// Plays the scene at a desk whose garages make no bids. Its runs, R1 and R2, overlap.
pub fn with_desk<E>(scene: fn() fails E) {
  scenarios.run(main.main, autostart: false, other_programs: _ => fake_planner.play(), () => {
    set_desk()
    set_runs(["R1,06:00,09:00,A,B", "R2,07:00,10:00,A,B"])
    scene()
  })
}

// Each garage's planner follows the given steps (see fake_planner.tests), and none leaves the
// garage out. `travel` and `limits` are JSON.
pub fn set_desk(
  north: Str = "done",
  south: Str? = "done",
  west: Str? = none,
  travel: Str? = none,
  unlisted_minutes: Int = 30,
  limits: Str? = none,
) {
  var garages: List<Text> = [garage("north", north)]
  if south is some(steps) { garages.push(garage("south", steps)) }
  if west is some(steps) { garages.push(garage("west", steps)) }

  var members = "\"garages\":[{garages.join(",")}],\"unlisted_travel_minutes\":{unlisted_minutes}"
  if travel is some(trips) { members += ",\"travel\":{trips}" }
  if limits is some(given) { members += ",\"driver_limits\":{given}" }
  write_file("desk.json", "\{{members}}")
}

fn garage(name: Str, steps: Str) -> Text { "\{\"name\":\"{name}\",\"planner\":\"{steps}\"}" }

pub fn set_runs(rows: [Str], file: Str = "runs.csv") {
  write_csv(file, "run,start,end,from,to", rows)
}

pub fn set_roster(day: Str, rows: [Str]) {
  write_csv("roster/{day}.csv", "driver,start,end,from,to", rows)
}

fn write_csv(file: Str, header: Str, rows: [Str]) {
  write_file(file, "{header}\n{rows.map(row => "{row}\n").join("")}")
}
