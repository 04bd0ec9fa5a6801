import ./samples { inspect, perform, permit, publish, reserve, undo }

const office_names: List<Text> = ["desk", "registry", "annex", "fire", "permits", "gazette"]

// Delivers the oldest message until there's none. Only the named office refuses.
fn Network.settle(edit self, refuser: Str = "") {
  while @mail.in_flight.keys().min() is some(id) {
    _ = @deliver(id, if @message(id).to == refuser { :refused } else { :accepted })
  }
}

fn Network.repeat_requests(edit self, office: Str) {
  turns = @offices[office].outbox.size()
  for _ in 0..turns {
    if @take_turn(office) is some(request) { _ = @repeat(office, request) }
  }
}

fn Network.keepers(self, application: Str) -> List<Text> {
  office_names.filter(name => @offices[name].copies.has(application))
}

test "a refused permit unwinds the steps before it" {
  var network = Network(office_names)
  _ = network.submit("bakery", [permit(), reserve(), inspect()], "desk")
  network.settle(refuser: "permits")
  expect network.journeys["bakery"].work
    == [perform(0, "registry"), perform(1, "fire"), undo(1, "fire"), undo(0, "registry")]
  expect network.journeys["bakery"].slip.status() == :unwound
  expect network.keepers("bakery") == ["registry"]
}

test "a late copy of a refused offer isn't taken up once the alternate has done the step" {
  var network = Network(office_names)
  offer = network.submit("bakery", [reserve()], "desk").sent[0]
  late = network.duplicate(offer)
  refusal = network.deliver(offer, :refused).sent[0]
  second_offer = network.deliver(refusal, :accepted).sent[0]
  _ = network.deliver(second_offer, :accepted)
  expect network.deliver(late, :accepted).event == :answered_again(:refused)
  expect network.journeys["bakery"].work == [perform(0, "annex")]
}

// A number picks one of the messages in flight, or one of the offices.
type Move =
  | accept(u8)
  | deliver(u8, Verdict)
  | lose(u8)
  | duplicate(u8)
  | repeat(u8)
  | resume(u8, named: u8?)

fn pick_office(number: u8) -> Text { office_names[Int(number) % office_names.size] }

fn Network.pick(self, number: u8) -> MessageId? {
  ids = @mail.in_flight.keys()
  if ids.is_empty() { none } else { ids[Int(number) % ids.size] }
}

fn Network.play(edit self, move: Move) {
  match move {
    :accept(number) => _ = @deliver(@pick(number) else return, :accepted)
    :deliver(number, verdict) => _ = @deliver(@pick(number) else return, verdict)
    :lose(number) => @lose(@pick(number) else return)
    :duplicate(number) => _ = @duplicate(@pick(number) else return)
    :repeat(number) => @repeat_requests(pick_office(number))
    :resume(number, named) => for application in ["bakery", "cafe"] {
      _ = @resume(application, pick_office(number), named.map(pick_office))
    }
  }
}

fn after_disorder(moves: [Move]) -> Network {
  var network = Network(office_names)
  _ = network.submit("bakery", [permit(), publish()], "desk")
  _ = network.submit("cafe", [reserve(), inspect(), permit()], "registry")
  for move in moves { network.play(move) }
  network
}

test "after any disorder, two slips come to rest with one copy each" (moves: List<Move>) {
  var network = after_disorder(moves)
  for name in office_names { network.repeat_requests(name) }
  network.settle()

  for application, journey in network.journeys {
    expect journey.slip.status() is not :traveling(_)
    expect network.keepers(application) == [journey.slip.holder]
  }
}

// The proof of `bring_to_rest` would also hold if it panicked, so this runs it.
test "after any disorder, a few exchanges bring a slip to rest" (
  moves: List<Move>,
  verdicts: List<Verdict>,
) {
  var network = after_disorder(moves)

  // The longest ways are permit, gazette and annex; and registry, annex, fire, permit and two
  // undos.
  expect bring_to_rest(edit network, "bakery", verdicts) <= 3
  expect bring_to_rest(edit network, "cafe", verdicts) <= 6
  for _, journey in network.journeys { expect journey.slip.status() is not :traveling(_) }
}

// The proof of `bring_news` would also hold if it panicked, so this runs it.
test "after any disorder, the news of a withdrawal can be brought to every listed office" (
  before: List<Move>,
  after: List<Move>,
) {
  var network = after_disorder(before)
  expect network.withdraw("cafe", "registry") is not none
  for move in after { network.play(move) }
  for step in [reserve(), inspect(), permit()] {
    for office in step.offices { bring_news(edit network, "cafe", step, office) }
  }

  expect office_names.filter(name => network.offices[name].withdrawals.has("cafe"))
    == ["registry", "annex", "fire", "permits"]
  expect office_names.all(name => not network.offices[name].withdrawals.has("bakery"))
}
