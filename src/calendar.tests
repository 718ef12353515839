import ./samples { day }

test "a day is an hour shorter when the clocks go forward, and longer when they go back" {
  eastern = zone.local("EST5EDT,M3.2.0,M11.1.0")
  expect elapsed_minutes(eastern, day("2027-03-13"), day("2027-03-14")) == 1380
  expect elapsed_minutes(eastern, day("2027-03-14"), day("2027-03-13")) == -1380
  expect elapsed_minutes(eastern, day("2027-03-14"), day("2027-03-15")) == 1440
  expect elapsed_minutes(eastern, day("2027-11-06"), day("2027-11-07")) == 1500
}

test "three days on each side are nearby, and those beyond a change of the clocks have two offsets" {
  days = nearby_days(zone.local("EST5EDT,M3.2.0,M11.1.0"), day("2027-03-12"))
  expect days == [
    NearbyDay { day: day("2027-03-09"), offsets: [-4320] },
    NearbyDay { day: day("2027-03-10"), offsets: [-2880] },
    NearbyDay { day: day("2027-03-11"), offsets: [-1440] },
    NearbyDay { day: day("2027-03-13"), offsets: [1440] },
    NearbyDay { day: day("2027-03-14"), offsets: [2880, 2820] },
    NearbyDay { day: day("2027-03-15"), offsets: [4320, 4260] },
  ]
}
