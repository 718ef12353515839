// Cover that the dispatcher has agreed with a garage by telephone.
import cli
import ./awards { Award, Cost, Crew, Money, Price }
import ./book { Book }
import ./codes { Code }
import ./desk { GarageSetup }
import ./gaps
import ./runs { Run }

// What the dispatcher typed. It's all text, since cli's errors wouldn't name a value that's wrong.
pub data Operands { run: Text, garage: Text, driver: Text, bus: Text, cost: Text }

pub Operands is cli.Cli {
  run as "RUN", garage as "GARAGE", driver as "DRIVER", bus as "BUS", cost as "COST"
}

pub data Assignment { run: Run, crew: Crew, price: Price }

pub type NotAssigned =
  | bad_code(operand: Text, typed: Text)
  | bad_cost(typed: Text)
  | no_such_run(Code)
  | no_such_garage(Code)
  | run_held(number: Int, holder: Award)
  | not_allowed(run: Code, why: Text)

pub NotAssigned is Shown {
  fn text(self) -> Text {
    match self {
      :bad_code(operand, typed) => "{operand} \"{typed}\" {Code.misfit}"
      :bad_cost(typed) =>
        "cost \"{typed}\" must be a number from 0 to 1000000000, with at most two decimals"
      :no_such_run(id) => "run {id} isn't in the file of runs"
      :no_such_garage(name) => "garage {name} isn't in desk.json"
      :run_held(number, Award { run, crew, status, .. }) =>
        "run {run.id} is already held by {crew.garage}, as award {number} ({status.describe()})"
      :not_allowed(run, why) => "run {run} can't be assigned: {why}"
    }
  }
}

// Whether these are the run, garage, driver, bus and cost that the dispatcher gave.
pub spec fn Operands.ask_for(self, run: Run, crew: Crew, price: Price) -> Bool {
  Code.read(@run) == run.id
    and Code.read(@garage) == crew.garage
    and Code.read(@driver) == crew.driver
    and Code.read(@bus) == crew.bus
    and Money.read(@cost) == price.overtime
    and price.empty_travel == 0
}

pub fn Assignment.new(typed: Operands, listed: [Run], garages: [GarageSetup]) -> Assignment {
  claim if succeeds {
    typed.ask_for(result.run, result.crew, result.price)
      and listed.has(result.run)
      and any garage in garages { garage.name == result.crew.garage }
  }

  id = read_code("run", typed.run)
  run = listed.first_where(each => each.id == id) else fail NotAssigned.no_such_run(id)
  garage = read_code("garage", typed.garage)
  if not garages.any(each => each.name == garage) { fail NotAssigned.no_such_garage(garage) }

  driver = read_code("driver", typed.driver)
  bus = read_code("bus", typed.bus)
  cost = read_cost(typed.cost) else fail NotAssigned.bad_cost(typed.cost)
  Assignment {
    run,
    crew: Crew { garage, driver, bus },
    price: Price { overtime: cost, empty_travel: 0 },
  }
}

fn read_code(operand: Str, text: Str) -> Code {
  Code.read(text) else fail NotAssigned.bad_code(operand, text)
}

// `Money.read` alone would take 1.500, which may mean fifteen hundred, and a code such as 1E2.
fn read_cost(text: Str) -> Cost? {
  if not text.bytes.all(byte => byte is '0'..='9' | '.') { return none }
  if text.cut('.') is (_, some(decimals)) and decimals.size > 2 { return none }
  Cost.of(try Money.read(text))
}

// Adds it as a confirmed award, and returns that award's number.
pub fn Assignment.add_to(self, edit book: Book) -> Int {
  claim fails == ((old book).holds(@run.id) or not (old book).could_take(@run, @crew))

  if book.holder(@run.id) is some(number) {
    fail NotAssigned.run_held(number, book.awards[number - 1])
  }

  if gaps.why_not_allowed(book, @run, @crew) is some(why) {
    fail NotAssigned.not_allowed(@run.id, why)
  }

  book.add_confirmed(@run, @crew, @price) else panic("the run is open, and the crew can do it")
}
