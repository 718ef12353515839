import ./samples { code }

test "a desk has garages and travel times" {
  desk = parse(
    ".",
    `{"garages":[{"name":"north","planner":"./plan -x"}],"unlisted_travel_minutes":45,`
      + `"travel":[{"from":"a","to":"b","minutes":10}]}`,
  )
  expect desk.garages == [GarageSetup { name: code("NORTH"), planner: "./plan -x" }]
  expect desk.travel.minutes(code("A"), code("B")) == 10
  expect desk.travel.minutes(code("A"), code("C")) == 45
}

test "a desk with a mistake is refused" {
  expect parse(
    ".",
    each(
      `{"garages":[],"unlisted_travel_minutes":45}`,
      `{"garages":[{"name":"n","planner":"a"},{"name":"N","planner":"b"}],"unlisted_travel_minutes":45}`,
      `{"garages":[{"name":"n","planner":" "}],"unlisted_travel_minutes":45}`,
      `{"garages":[{"name":"n","planner":"a"}]}`,
      `{"garages":[{"name":"n","planner":"a"}],"unlisted_travel_minutes":-1}`,
      `{"garages":[{"name":"n","planner":"a"}],"unlisted_travel_minutes":45,"travels":[]}`,
    ),
  ) fails json.Error { .. }
}
