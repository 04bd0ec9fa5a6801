import ./office { Body, OfferId }
import ./plays { play_town, strikes }
import ./samples { inspect, reserve }
import ./slip { Slip }

fn acceptance() -> Message {
  Message {
    from: "registry",
    to: "desk",
    body: :answer(OfferId { application: "bakery", serial: 1 }, :accepted),
  }
}

// What chaos does to 1,000 messages at one stage.
fn chaos_at(stage: Stage, percent: Int) -> List<Effect> {
  var faults = Faults([], Chaos { percent, until: 1 }, 1), effects = List<Effect>()
  for _ in 0..1000 {
    if faults.strike(stage, acceptance(), 0) is some(effect) { effects.push(effect) }
  }

  effects
}

test "chaos strikes as often as it's told to" {
  stage = each(Stage.all)
  expect chaos_at(stage, 0).size == 0 and chaos_at(stage, 100).size == 1000
  expect 250 <= chaos_at(stage, 30).size <= 350
}

// The drawn traces would all keep the rules if chaos left a kind of fault out.
test "chaos has every kind of fault, each at its own stage" {
  in_transit = chaos_at(:in_transit, 100)
  expect in_transit.has(:lose) and in_transit.has(:delay(1)) and in_transit.has(:duplicate(20))
  expect in_transit.all(effect => effect is :lose | :delay(_) | :duplicate(_))
  expect chaos_at(:on_arrival, 100).all(effect => effect is :crash_before(:ticks(_)))
  expect chaos_at(:at_decision, 100).all(effect => effect is :refuse)
  expect chaos_at(:after_save, 100).all(effect => effect is :crash_after(:ticks(_)))
}

// Each trait has only two or three values, so faults often fit a message, and compete for it.
const offices: List<Text> = ["desk", "registry"]
const applications: List<Text> = ["bakery", "cafe"]

fn sometimes<T>(edit rng: random.Rng, take value: T) -> T? {
  if rng.chance(0.3) { value } else { none }
}

fn draw_fault(edit rng: random.Rng, line_number: Int) -> Fault {
  filter = Filter {
    kind: sometimes(edit rng, Kind.all[rng.below(5)]),
    action: sometimes(edit rng, [reserve(), inspect()][rng.below(2)].name),
    from: sometimes(edit rng, offices[rng.below(2)]),
    to: sometimes(edit rng, offices[rng.below(2)]),
    application: sometimes(edit rng, applications[rng.below(2)]),
    serial: sometimes(edit rng, 1 + rng.below(2)),
    since: sometimes(edit rng, rng.below(20)),
    until: sometimes(edit rng, rng.below(20)),
    times: if rng.chance(0.8) { 1 + rng.below(3) } else { none },
  }

  // The effect tells which line has struck.
  effects = [Effect.delay(line_number), :crash_after(:ticks(line_number))]
  Fault { line_number, effect: effects[rng.below(2)], filter }
}

fn draw_message(edit rng: random.Rng) -> Message {
  first = Slip(applications[rng.below(2)], [reserve(), inspect()], "desk")
  slip = if rng.chance(0.5) { first } else { first.after_acceptance() }
  id = OfferId { application: slip.application, serial: slip.serial }
  bodies = [
    Body.offer(slip),
    :offer(slip),
    :answer(id, :accepted),
    :answer(id, :refused),
    :notice(id.application),
    :receipt(id.application),
  ]
  Message { from: offices[rng.below(2)], to: offices[rng.below(2)], body: bodies[rng.below(6)] }
}

// The plain rule, which shares nothing with the search that `strike` makes.
fn fits(fault: Fault, stage: Stage, message: Message, now: Tick) -> Bool {
  filter = fault.filter
  action: Text? = if message.body is :offer(slip) {
    slip.steps[slip.done_by.size].name
  } else {
    none
  }

  (fault.effect is :delay(_)) == (stage is :in_transit)
    and (filter.kind is none or filter.kind == message.kind())
    and (filter.action is none or filter.action == action)
    and (filter.from is none or filter.from == message.from)
    and (filter.to is none or filter.to == message.to)
    and (filter.application is none or filter.application == message.application())
    and (filter.serial is none or filter.serial == message.serial())
    and (filter.since else 0) <= now < (filter.until else Int.max_value())
    and fault.strikes < (filter.times else Int.max_value())
}

test "the fault that strikes is the first in the script that fits" (seed: u32) {
  var rng = random.new(seed), lines = List<Fault>()
  for line_number in 0..rng.below(40) { lines.push(draw_fault(edit rng, line_number)) }
  var faults = Faults(lines, none, 0), now = 0
  for _ in 0..60 {
    message = draw_message(edit rng)
    stage = [Stage.in_transit, :after_save][rng.below(2)]
    first = lines.find_where(fault => fits(fault, stage, message, now))
    expect faults.strike(stage, message, now) == first.map(line => lines[line].effect)
    if first is some(line) { lines[line].strikes += 1 }
    if rng.chance(0.3) { now += 1 + rng.below(2) }
  }

  expect faults.unused_lines()
    == lines.filter(fault => fault.strikes == 0).map(fault => fault.line_number)
}

// The registry offers slip 2 to the fire office, where it arrives at tick 2.
fn strikes_inspection(filter: Str) -> Bool {
  output = play_town(["submit cafe to desk for reserve", "refuse inspect {filter}"])
  has_struck = output.contains("fire refuses")
  expect has_struck != output.ends_with("The fault on line 8 never struck.")
  has_struck
}

test strikes_inspection {
  "by fire from registry for bakery slip 2 since 2 until 3" => true
  "from desk" => false
  "for cafe"  => false
  "slip 1"    => false
  "since 3"   => false
  "until 2"   => false
}

test strikes {
  "lose offer from desk until 1"               => true
  "lose offer from desk since 1"               => false
  "delay offer by 2 from desk until 1"         => true
  "delay offer by 2 from desk since 1"         => false
  "duplicate offer after 2 from desk until 1"  => true
  "duplicate offer after 2 from desk since 1"  => false
  "crash registry before offer down 2 until 1" => false
  "crash registry before offer down 2 since 1" => true
  "crash registry after offer down 2 until 1"  => false
  "crash registry after offer down 2 since 1"  => true
}

test "a fault strikes only its own kind of message" {
  fault = each(
    "lose KIND",
    "delay KIND by 2",
    "duplicate KIND after 2",
    "crash registry before KIND down 2",
    "crash registry after KIND down 2",
  )
  kind = each("offer", "acceptance", "refusal", "message")
  expect strikes(fault.replace("KIND", kind)) == (kind != "refusal")
}

test "a fault with an end strikes every time until then" {
  expect play_town(["lose offer until 13"]).count("is lost") == 3
  expect play_town(["lose offer until 13 times 2"]).count("is lost") == 2
}

test "only the first fault that fits strikes, and the summary names each that never did" {
  output =
    play_town(["delay offer by 2 until 1", "lose offer until 1", "duplicate offer after 2 until 1"])
  expect output.contains(" 3 bakery registry accepts slip 1")
  expect output.ends_with(
    "\n\nThe fault on line 8 never struck.\nThe fault on line 9 never struck."
  )
}
