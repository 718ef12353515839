import ./samples { code }

test "a desk has garages and travel times" {
  desk = parse(
    ".",
    `{"garages":[{"name":"north","planner":"./plan -x"}],"unlisted_travel_minutes":45,`
      + `"travel":[{"from":"a","to":"b","minutes":10}]}`,
  )
  expect desk.garages == [GarageSetup { name: code("NORTH"), planner: "./plan -x" }]
  expect desk.travel.minutes(code("A"), code("B")) == 10
  expect desk.travel.minutes(code("A"), code("C")) == 45
}

test "a desk with a mistake is refused" {
  expect parse(
    ".",
    each(
      `{"garages":[],"unlisted_travel_minutes":45}`,
      `{"garages":[{"name":"n","planner":"a"},{"name":"N","planner":"b"}],"unlisted_travel_minutes":45}`,
      `{"garages":[{"name":"n","planner":" "}],"unlisted_travel_minutes":45}`,
      `{"garages":[{"name":"n","planner":"a"}]}`,
      `{"garages":[{"name":"n","planner":"a"}],"unlisted_travel_minutes":-1}`,
      `{"garages":[{"name":"n","planner":"a"}],"unlisted_travel_minutes":45,"travels":[]}`,
    ),
  ) fails json.Error { .. }
}

fn limits_in(written: Str) -> Limits {
  start = `{"garages":[{"name":"n","planner":"a"}],"unlisted_travel_minutes":45,"driver_limits":`
  parse(".", "{start}{written}}").limits
}

test "each limit on a driver's hours is optional" {
  expect limits_in(`{}`) == Limits {}
  expect limits_in(`{"work_minutes":1}`) == Limits { work_minutes: 1 }
  expect limits_in(`{"spread_minutes":1440}`) == Limits { spread_minutes: 1440 }
  expect limits_in(`{"rest_minutes":600}`) == Limits { rest_minutes: 600 }
}

test "a limit is a whole number from 1 to 1440" {
  name = each("work_minutes", "spread_minutes", "rest_minutes")
  value = each("0", "1441", "-1", "600.5", `"600"`, "null", "true", "[600]")
  expect limits_in("\{\"{name}\":{value}}") fails json.Error { .. }
}

test "anything else among the limits is refused" {
  expect limits_in(
    each("null", "600", "[]", `{"work":600}`, `{"work_minutes":60,"work_minutes":600}`)
  ) fails json.Error { .. }
}
