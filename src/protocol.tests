import ./samples { code, crew, day, price, run }

test "a planner's messages are read" {
  line = `{"type":"bid","run":"r1","driver":"d1","bus":"b1","overtime":35,"empty_travel":4.5,"x":1}`
  :bid(offered) = read(line) else panic("it's a bid")
  expect offered.run == code("R1")
  expect offered.by(code("NORTH"))
    == Bid { crew: crew("NORTH D1 B1"), price: Price { overtime: 35, empty_travel: 4.50 } }

  expect read(`{"type":"withdraw","run":"R1","driver":"D1","bus":"B1"}`) is :withdraw(withdrawal)
    and withdrawal.crew(code("NORTH")) == crew("NORTH D1 B1")
  expect read(`{"type":"done"}`) == :done
  expect read(`{"type":"confirm","award":3}`) == :confirm(Confirmation { award: 3 })
  expect read(`{"type":"refuse","award":3}`) == :refuse(Refusal { award: 3, reason: none })
}

test "a refusal is read whatever encoding its reason is in" (drawn: List<u8>) {
  reason = drawn.map(byte => byte | 0x80)
  expect read(concat([`{"type":"refuse","reason":"`, reason, `","award":3}`]))
    == :refuse(Refusal { award: 3, reason: reason.utf8_lossy() })
}

test "a line that isn't a whole message is refused" {
  expect read(
    each(
      "ready",
      `{"type":"confirm"}`,
      `{"type":"confirm","award":1`,
      `{"type":"accept","award":1}`,
      `{"type":"bid","run":"R1","driver":"D1","bus":"B1","overtime":-1,"empty_travel":0}`,
      `{"type":"bid","run":"R1","driver":"D1","bus":"B1","overtime":1e30,"empty_travel":0}`,
      `{"type":"bid","run":"R1","driver":"","bus":"B1","overtime":1,"empty_travel":0}`,
    )
  ) fails json.Error { .. }
}

test "notices are one line each" {
  (today, early) = (day("2027-01-07"), run("R1,06:00,08:00,A,B"))
  run_json = `{"id":"R1","start":"06:00","end":"08:00","from":"A","to":"B"}`
  expect call_for_bids(today, [early], 30s)
    == `{"type":"call","day":"2027-01-07","within_ms":30000,"runs":[` + run_json + "]}\n"
  expect bidding_closed() == `{"type":"closed"}` + "\n"

  award = Award { run: early, crew: crew("NORTH D1 B1"), price: price(1) }
  expect award_notice(today, 4, award, 20s)
    == `{"type":"award","award":4,"day":"2027-01-07","within_ms":20000,"run":`
      + run_json
      + `,"driver":"D1","bus":"B1","overtime":1.00,"empty_travel":0.00}`
      + "\n"
}
