// Compares the auction with a slow model on random mornings. The model is written from the rules in
// README.md and NOTES.md, and shares no code with the program.
import random
import ./auction { Auction }
import ./awards { Award, Money }
import ./book { Ruling }
import ./limits { Limit, Limits }
import ./protocol { Confirmation, NewBid, Refusal, Withdrawal }
import ./report
import ./rosters { Duty }
import ./samples { auction_in, book_of, code, day, duty }

const garage_names = ["NORTH", "SOUTH"]

// Times are in hours, places are numbers, and any two places are half an hour apart.
data ModelRun { start: Int, end: Int, from: Int, to: Int }

data Offer { run: Int, garage: Int, driver: Int, bus: Int }
data ModelBid { offer: Offer, cost: Int }

type State =
  | unanswered
  | confirmed
  | withdrawn
  | refused
  | released
  | disputed
  | refused_late
  | possibly_refused

data ModelAward { offer: Offer, state: State, due: Duration? }

fn ModelAward.is_given_back(self) -> Bool { @state is :refused | :released | :disputed }

// `day` is -1 for the day before the morning's, and 1 for the day after.
data ModelDuty { driver: Int, day: Int, times: ModelRun }

// Its times, counted from the start of the morning's day.
fn ModelDuty.today(self) -> ModelRun {
  ModelRun { ..@times, start: @times.start + 24 * @day, end: @times.end + 24 * @day }
}

// What the drivers' hours are judged by, which may change between sessions.
data ModelTerms { duties: List<ModelDuty> = [], limits: Limits = Limits {} }

type Model {
  runs: List<ModelRun>,
  terms: ModelTerms,
  bids: List<ModelBid> = [],
  awards: List<ModelAward> = [],
  // How many of the awards are from earlier sessions.
  earlier: Int = 0,
  is_closed: Bool = false,
  gone: Set<Int> = Set(),
  silent: Set<Int> = Set(),
}

fn can_follow(first: ModelRun, second: ModelRun) -> Bool {
  first.end * 60 + (if first.to == second.from { 0 } else { 30 }) <= second.start * 60
}

fn Model.refusals(self, offer: Offer) -> Int {
  @awards[@earlier..].count(
    award => award.is_given_back()
      and award.offer.run == offer.run
      and award.offer.garage == offer.garage
  )
}

fn Model.is_usable(self, offer: Offer) -> Bool {
  if @gone.has(offer.garage) or @silent.has(offer.garage) { return false }
  @refusals(offer) < 3 and @is_free(offer) and @objection(offer) is none
}

// How the reason begins, if the driver's duties or limits keep them from the run.
fn Model.objection(self, offer: Offer) -> Text? {
  wanted = @runs[offer.run]
  for rostered in @terms.duties.filter(each => each.driver == offer.driver) {
    if not can_follow(rostered.today(), wanted) and not can_follow(wanted, rostered.today()) {
      return "has a duty, {clock(rostered.times.start * 60)}-{clock(rostered.times.end * 60)}"
    }
  }

  var pieces: List<ModelRun> = [wanted]
  for rostered in @terms.duties {
    if rostered.driver == offer.driver and rostered.day == 0 { pieces.push(rostered.times) }
  }

  for award in @awards {
    if award.offer.driver == offer.driver and not award.is_given_back() {
      pieces.push(@runs[award.offer.run])
    }
  }

  work = 60 * pieces.sum(piece => piece.end - piece.start)
  if @terms.limits.work_minutes is some(limit) and work > limit {
    return "would work {clock(work)}, over the limit of {clock(limit)}"
  }

  times = pieces.flat_map(piece => [piece.start, piece.end]).sorted()
  spread = 60 * (times[times.size - 1] - times[0])
  if @terms.limits.spread_minutes is some(limit) and spread > limit {
    return "would have a spread of {clock(spread)}, over the limit of {clock(limit)}"
  }

  // The model's only pieces on other days are duties.
  rests = @terms.duties
    .filter(rostered => rostered.driver == offer.driver and rostered.day != 0)
    .map(rostered => if rostered.day < 0 {
      wanted.start - rostered.today().end
    } else {
      rostered.today().start - wanted.end
    })

  if @terms.limits.rest_minutes is some(limit)
      and rests.min() is some(hours)
      and 60 * hours < limit {
    return "would rest {clock(60 * hours)}, under the limit of {clock(limit)}"
  }

  none
}

fn clock(minutes: Int) -> Text { "{(minutes / 60).zero_pad(2)}:{(minutes % 60).zero_pad(2)}" }

fn Model.is_free(self, offer: Offer) -> Bool {
  @awards.all(award => {
    (held, wanted) = (@runs[award.offer.run], @runs[offer.run])
    is_shared = award.offer.driver == offer.driver or award.offer.bus == offer.bus
    fits = not is_shared or can_follow(held, wanted) or can_follow(wanted, held)
    award.is_given_back() or (award.offer.run != offer.run and fits)
  })
}

fn Model.options(self, run: Int) -> Int {
  usable = @bids.map(bid => bid.offer).filter(offer => offer.run == run and @is_usable(offer))
  min(Set.of(usable.map(offer => offer.driver)).size, Set.of(usable.map(offer => offer.bus)).size)
}

fn Model.next_winner(self) -> Offer? {
  usable = @bids.filter(bid => @is_usable(bid.offer))
  best = try usable.min_by(bid => {
    Offer { run, garage, driver, bus } = bid.offer
    ((@options(run), @runs[run].start, run), (bid.cost, garage, driver, bus))
  })

  best.offer
}

fn Model.advance(edit self, now: Duration) {
  if now >= 30s or @gone.size == 2 { @is_closed = true }
  for edit award in @awards {
    if award.due is some(due) and due <= now {
      @silent.add(award.offer.garage)
      award.due = none
    }
  }

  while @is_closed and @next_winner() is some(offer) {
    @bids.retain(bid => bid.offer != offer)
    @awards.push(ModelAward { offer, state: :unanswered, due: now + 20s })
  }
}

fn Model.answer(edit self, garage: Int, number: Int, state: State) {
  edit award = @awards.get(number - 1) else return
  if award.offer.garage != garage { return }
  if award.is_given_back() {
    if state is :confirmed { award.state = :disputed }
    return
  }

  if number <= @earlier {
    if state is :refused { award.state = :refused_late }
    return
  }

  (award.state, award.due) = (state, none)
  @silent.swap_remove(garage)
}

fn Model.settle(edit self, number: Int, ruling: Ruling) -> Bool {
  edit award = @awards.get(number - 1) else return false
  match (award.state, ruling) {
    (:refused | :released, _) | (:disputed, :confirm) => return false
    (_, :confirm) => award.state = :confirmed
    (_, :release) => award.state = :released
  }

  true
}

// The auction and the model, which are both told of everything that happens.
type Morning { auction: Auction, model: Model, now: Duration = 0s }

fn ModelRun.row(self, id: Str) -> Text { "{id},{@start}:00,{@end}:00,P{@from},P{@to}" }

fn Morning.new(model: Model, saved: [Award]) -> Morning {
  rows = List.filled_by(model.runs.size, at => model.runs[at].row("R{at}"))
  duties = model.terms.duties.map(rostered => Duty {
    ..duty(rostered.times.row("D{rostered.driver}")),
    day: if rostered.day == 0 { none } else { day("2027-01-0{7 + rostered.day}") },
    offset: i32(rostered.day * 1440),
  })

  Morning {
    auction: auction_in(book_of(saved, [], duties, model.terms.limits), rows.map(row => row[..])),
    model,
  }
}

// Ends the session, lets the dispatcher settle some awards, and offers the same runs again.
fn Morning.next_session(self, rulings: [(Int, Ruling)], terms: ModelTerms) -> Morning {
  var saved = book_of(@auction.book.awards)
  var model = Model { runs: @model.runs, terms, awards: @model.awards, earlier: @model.awards.size }
  for edit award in model.awards { award.due = none }
  for (number, ruling) in rulings {
    expect (saved.settle(number, ruling) is none) == model.settle(number, ruling)
  }

  Morning(model, saved.awards)
}

fn Morning.bid(edit self, offer: Offer, overtime: u8, empty_travel: u8) {
  @auction.hear(
    code(garage_names[offer.garage]),
    :bid(NewBid {
      run: code("R{offer.run}"),
      driver: code("D{offer.driver}"),
      bus: code("B{offer.bus}"),
      overtime: Money.units(overtime),
      empty_travel: Money.units(empty_travel),
    }),
  )

  if @model.is_closed { return }
  @model.bids.retain(bid => bid.offer != offer)
  @model.bids.push(ModelBid { offer, cost: Int(overtime) + empty_travel })
}

fn Morning.withdraw(edit self, offer: Offer) {
  (run, driver, bus) = (code("R{offer.run}"), code("D{offer.driver}"), code("B{offer.bus}"))
  @auction.hear(code(garage_names[offer.garage]), :withdraw(Withdrawal { run, driver, bus }))
  @model.bids.retain(bid => bid.offer != offer)
  for edit award in @model.awards[@model.earlier..] {
    if award.offer == offer and not award.is_given_back() { award.state = :withdrawn }
  }
}

fn Morning.confirm(edit self, garage: Int, award: Int) {
  @auction.hear(code(garage_names[garage]), :confirm(Confirmation { award }))
  @model.answer(garage, award, :confirmed)
}

fn Morning.refuse(edit self, garage: Int, award: Int) {
  @auction.hear(code(garage_names[garage]), :refuse(Refusal { award, reason: none }))
  @model.answer(garage, award, :refused)
}

fn Morning.garble_refusal(edit self, garage: Int) {
  @auction.flag_possible_refusal(code(garage_names[garage]))
  for edit award in @model.awards {
    if award.offer.garage == garage and award.state is :confirmed {
      award.state = :possibly_refused
    }
  }
}

fn Morning.lose(edit self, garage: Int) {
  @auction.lose(code(garage_names[garage]), "exited")
  @model.gone.add(garage)
  for edit award in @model.awards {
    if award.offer.garage == garage { award.due = none }
  }
}

fn Morning.advance(edit self, time: Duration) {
  @now += time
  _ = @auction.close_bidding_if_due(@now)
  @auction.expire_waits(@now)
  for number in @auction.make_awards(@auction.propose_awards()) {
    @auction.await_answer(number, @now)
  }

  @model.advance(@now)
}

fn Morning.check(self) {
  real = @auction.book.awards.map(award => {
    state = if award.status is :refused(_) { "refused" } else { "{award.status}".trim_prefix(":") }
    "{award.run.id} {award.crew.garage} {award.crew.driver} {award.crew.bus} {state}"
  })

  expect real == @model.awards.map(award => {
    Offer { run, garage, driver, bus } = award.offer
    "R{run} {garage_names[garage]} D{driver} B{bus} {award.state.name}"
  })

  if @model.is_closed {
    expect @auction.next_deadline() == @model.awards.filter_map(award => award.due).min()
  }
}

// The lines of the report's section that has this title.
fn lines_under(title: Str, text: Str) -> List<Text> {
  section = text.split_text("\n\n").first_where(part => part.starts_with(title)) else return []
  section.lines()[1..].map(line => "{line}")
}

// The number, run, garage, driver and bus of each award in one of the report's tables.
fn rows_under(title: Str, text: Str) -> List<Text> {
  lines_under(title, text)
    .map(line => line.words().list())
    .filter(cells => cells[0] != "award")
    .map(cells => "{cells[0]} {cells[1]} {cells[3]} {cells[4]} {cells[5]}")
    .sorted()
}

fn has_reason(text: Str, run: Int, reason: Str) -> Bool {
  lines = lines_under("GAPS", text)
  heading = lines.find_where(line => line.starts_with("R{run} ")) else return false
  below = lines[heading + 1..]
  end = below.find_where(line => not line.starts_with(" ")) else below.size
  below[..end].any(line => line.contains(reason))
}

fn Model.rows(self, states: [State]) -> List<Text> {
  var rows = List<Text>()
  for at, award in @awards {
    Offer { run, garage, driver, bus } = award.offer
    if states.has(award.state) {
      rows.push("{at + 1} R{run} {garage_names[garage]} D{driver} B{bus}")
    }
  }

  rows.sorted()
}

fn Morning.check_report(self) {
  text = report.of_session(day("2027-01-07"), @auction).text
  covered = @model.rows([:confirmed])
  flagged = @model.rows([:unanswered, :withdrawn, :disputed, :refused_late, :possibly_refused])
  gaps = List
    .filled_by(@model.runs.size, run => run)
    .filter(run => @model.awards.all(award => award.offer.run != run or award.is_given_back()))

  expect text.starts_with(
    "2027-01-07: {covered.size} covered, {flagged.size} flagged, {gaps.size} gap"
  )
  expect rows_under("COVERED", text) == covered
  expect rows_under("FLAGGED", text) == flagged

  headings = lines_under("GAPS", text).filter(line => not line.starts_with(" "))
  expect headings.map(line => "{line.cut(' ').0}").sorted() == gaps.map(run => "R{run}")

  for ModelBid { offer, .. } in @model.bids {
    if @model.refusals(offer) < 3
        and @model.is_free(offer)
        and @model.objection(offer) is some(why) {
      expect gaps.has(offer.run) == has_reason(text, offer.run, "driver D{offer.driver} {why}")
    }
  }

  // That reason is only for a session that was cut short.
  if @model.is_closed { expect not text.contains("the session ended before") }
}

fn random_run(edit rng: random.Rng) -> ModelRun {
  start = 5 + rng.below(4)
  ModelRun { start, end: start + 1 + rng.below(2), from: rng.below(2), to: rng.below(2) }
}

// Those of the day before end as late as 06:00 on the morning, and some of the day's own fit.
fn random_duty(edit rng: random.Rng) -> ModelDuty {
  days_ahead = rng.below(3) - 1
  start = [20, 2, 0][days_ahead + 1] + rng.below(10)
  ModelDuty {
    driver: rng.below(4),
    day: days_ahead,
    times: ModelRun { ..random_run(edit rng), start, end: start + 1 },
  }
}

// It's a whole number of hours, which a driver can meet exactly, or a minute to either side.
fn random_limit(edit rng: random.Rng, most_hours: Int) -> Limit? {
  if rng.below(3) == 0 { none } else { Limit(60 * (1 + rng.below(most_hours)) + rng.below(3) - 1) }
}

fn random_terms(edit rng: random.Rng) -> ModelTerms {
  ModelTerms {
    duties: List.filled_by(rng.below(8), _ => random_duty(edit rng)),
    limits: Limits {
      work_minutes: random_limit(edit rng, 4),
      spread_minutes: random_limit(edit rng, 7),
      rest_minutes: random_limit(edit rng, 20),
    },
  }
}

fn random_offer(edit rng: random.Rng) -> Offer {
  Offer { run: rng.below(5), garage: rng.below(2), driver: rng.below(4), bus: rng.below(4) }
}

fn Morning.play_session(edit self, edit rng: random.Rng) {
  var offers = List<Offer>()
  for step in 0..70 {
    // The first steps are all bids, so that there's something to compete for.
    match if step < 20 { 0 } else { rng.below(53) } {
      0..=5 => {
        offers.push(random_offer(edit rng))
        @bid(offers[offers.size - 1], u8(rng.below(3)), u8(rng.below(3)))
      }
      6..=11 => @withdraw(offers[rng.below(offers.size)])
      12..=20 => @confirm(rng.below(2), rng.below(@model.awards.size + 2))
      21..=30 => @refuse(rng.below(2), rng.below(@model.awards.size + 2))
      // Refusing the newest award makes a series of refusals for one run likely.
      31..=40 => if @model.awards.last() is some(newest) {
        @refuse(newest.offer.garage, @model.awards.size)
      }
      41 => if rng.below(3) == 0 { @lose(rng.below(2)) }
      42..=44 => @garble_refusal(rng.below(2))
      else => @advance(5s * (1 + rng.below(4)))
    }

    @advance(0s)
    @check()
    if step % 10 == 9 { @check_report() }
  }
}

test "the auction makes and reports the same awards as the model" (seed: u32) {
  var rng = random.new(seed)
  day_runs = List.filled_by(5, _ => random_run(edit rng))
  has_terms = each(false, true)
  terms = List.filled_by(4, _ => if has_terms { random_terms(edit rng) } else { ModelTerms {} })
  var morning = Morning(Model { runs: day_runs, terms: terms[0] }, [])
  for session in 0..3 {
    morning.play_session(edit rng)
    rulings =
      List.filled_by(5, _ => (rng.below(morning.model.awards.size + 2), Ruling.all[rng.below(2)]))
    morning = morning.next_session(rulings, terms[session + 1])
  }
}
