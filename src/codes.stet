// The names of runs, places, garages, drivers and buses.

// A name in its one spelling, so that "d7" and "D7" can't pass for two drivers.
pub type Code { spelling: Text } where is_code(spelling)

pub Code is Equal, Ordered

pub Code is Shown {
  fn text(self) -> Text { @spelling }
}

pub Code is FromText {
  misfit = "must be a code of letters, digits, - and _"

  fn read(text: Str) -> Code? {
    spelling = text.trim().upper_ascii()
    if is_code(spelling) { Code { spelling } } else { none }
  }
}

fn is_code(text: Str) -> Bool {
  not text.is_empty() and text.bytes.all(byte => byte is 'A'..='Z' | '0'..='9' | '-' | '_')
}

test "a code has one spelling" {
  expect Code.read(" d-7_a ") is some(code) and "{code}" == "D-7_A" and Code.read("D-7_A") == code
  expect Code.read(each("", " ", "D 7", "../x", "é", "a\nb")) is none
}
