import ./samples { inspect, perform, permit, publish, reserve }

const directory: Set<Text> = Set.of(["desk", "fire", "gazette", "annex", "registry"])

fn bakery(serial: Int) -> OfferId { OfferId { application: "bakery", serial } }

// An office that has just offered the bakery's slip to the registry.
fn offering(name: Str) -> Office {
  var office = Office(name)
  _ = office.take_in("bakery", [reserve(), inspect()])
  office
}

fn first_slip() -> Slip { offering("desk").copies["bakery"] }
fn recipients(messages: [Message]) -> List<Text> { messages.map(message => copy message.to) }

test "an office that accepts tells the sender, keeps a copy and passes the slip on" {
  var registry = Office("registry")
  reaction = registry.receive_offer(first_slip(), :accepted)
  expect reaction.event == :accepted(perform(0, "registry"), registry.copies["bakery"])
  expect recipients(reaction.messages) == ["desk", "fire"]
  expect reaction.messages[0].body == :answer(bakery(1), :accepted)
}

test "a repeated offer gets the first answer, and changes nothing" {
  first = each(Verdict.all)
  var registry = Office("registry")
  _ = registry.receive_offer(first_slip(), first)
  before = registry
  reaction = registry.receive_offer(first_slip(), each(Verdict.all))
  expect reaction.event == :answered_again(first)
  expect reaction.messages
    == [Message { from: "registry", to: "desk", body: :answer(bakery(1), first) }]
  expect registry == before
}

test "an office repeats its offer until it's accepted, and then drops its copy" {
  var desk = offering("desk")
  expect recipients(desk.repeat(:offer(bakery(1)))) == ["registry"]
  expect desk.receive_answer(bakery(1), :accepted) == Reaction { event: :dropped_copy }
  expect desk.copies.is_empty() and desk.repeat(:offer(bakery(1))).is_empty()
}

test "a refusal that arrives twice doesn't count against the alternate" {
  var desk = offering("desk")
  expect recipients(desk.receive_answer(bakery(1), :refused).messages) == ["annex"]
  expect desk.receive_answer(bakery(1), :refused) == Reaction { event: :ignored_answer }
  expect recipients(desk.repeat(:offer(bakery(2)))) == ["annex"]
}

test "an office that accepts its own offer keeps the new copy, and needs no answer" {
  var registry = offering("registry")
  reaction = registry.receive_offer(registry.copies["bakery"], :accepted)
  expect recipients(reaction.messages) == ["fire"]
  expect registry.copies["bakery"].serial == 2
}

test "a person can resume only a slip that's waiting" {
  var permits = Office("permits")
  expect permits.resume("bakery", none) is none
  _ = permits.receive_offer(Slip("bakery", [permit(), publish()], "desk"), :accepted)
  expect permits.resume("bakery", none) is none
  _ = permits.receive_answer(bakery(2), :refused)
  expect permits.receive_answer(bakery(3), :refused).messages.is_empty()
  expect permits.resume("bakery", none) is some(reaction)
    and recipients(reaction.messages) == ["gazette"]
}

test "an office saves nothing if the slip can't be sent to the office that's named" {
  var permits = Office("permits")
  _ = permits.receive_offer(Slip("bakery", [permit(), publish()], "desk"), :accepted)
  for serial in [2, 3] { _ = permits.receive_answer(bakery(serial), :refused) }
  before = permits
  expect permits.resume("bakery", "fire") is none and permits == before
  expect permits.resume("bakery", "annex") is some(reaction)
    and recipients(reaction.messages) == ["annex"]
}

test "only the office that took an application in takes its withdrawal, and only once" {
  var registry = Office("registry"), desk = offering("desk")
  _ = registry.receive_offer(first_slip(), :accepted)
  _ = desk.receive_answer(bakery(1), :accepted)
  expect registry.withdraw("bakery", directory) is none
  expect desk.withdraw("bakery", directory) is not none
  expect desk.withdraw("bakery", directory) is none
}

test "each other office that the steps list gets one notice, in the directory's order" {
  var fire = Office("fire")
  _ = fire.take_in("bakery", [reserve(), inspect(), publish()])
  expect fire.withdraw("bakery", directory) is some(reaction)
    and recipients(reaction.messages) == ["gazette", "annex", "registry"]
}

test "a notice is repeated until its receipt arrives" {
  var desk = offering("desk"), fire = Office("fire")
  notice = (desk.withdraw("bakery", directory) else panic("it was taken in")).messages[0]
  request = Request.notice(NoticeId { application: "bakery", to: "fire" })
  receipt = fire.receive(notice, :accepted).messages[0]
  expect desk.repeat(request) == [notice]
  expect desk.receive(receipt, :accepted).event == :heard_receipt
  expect desk.repeat(request).is_empty()
  expect desk.receive(receipt, :accepted).event == :ignored_receipt
}
