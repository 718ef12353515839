// Short ways to write values in tests.
import ./codes { Code }
import ./runs { Run }

pub fn code(text: Str) -> Code { Code.read(text) else panic("that isn't a code") }

// Takes a row of a runs file, such as "R1,06:00,09:00,A,B".
pub fn run(row: Str) -> Run {
  parsed = runs.parse("run,start,end,from,to\n{row}") catch _ { panic("that isn't a run") }
  parsed[0]
}
