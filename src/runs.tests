import ./samples { code }

const header = "run,start,end,from,to\n"

test "columns are found by name, and others are ignored" {
  [run] = parse("note,to,from,end,start,run\r\nAnn is sick,pier,Depot,25:30, 6:05 ,r1\r\n")
    else panic("there's one run")
  expect run.id == code("R1") and run.from == code("DEPOT") and run.to == code("PIER")
  expect run.start.minute == 365 and run.hours() == "06:05-25:30"
}

test "a time reads back as it's printed" (time: ClockTime) {
  expect ClockTime.read("{time}") == time
}

test "what isn't a time is refused" {
  expect ClockTime.read(each("", "6", "6:5", ":30", "06:60", "48:00", "-1:00", "006:00", "6:00:00"))
    is none
}

test "a run has to end after it starts" {
  expect parse("{header}R1,23:00,{each("23:00", "01:30")},A,B") fails csv.RecordError {
    line: 2,
    ..,
  }
}

test "a run can't be listed twice, however it's spelled" {
  expect parse("{header}R1,06:00,07:00,A,B\nr1,08:00,09:00,A,B") fails ListedTwice { .. }
}

test "a file may list no runs" { expect parse(header).is_empty() }
