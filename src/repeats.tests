// Follows a trace line by line, and expects each offer to be sent and repeated when NOTES.md says.
import ./timekeeper { number }

// An offer that its sender hasn't heard the answer to.
data Offer {
  serial: Text,
  due: Int?,      // the last tick for its next sending, unless its sender is down
  wait: Int = 4,  // for the answer to that sending
  is_in_backlog: Bool = false,
  is_endless: Bool = false,  // whether the trace has stopped showing it
}

data Sender { offers: Map<Text, Offer> = Map(), last_turn: Int = -1 }

pub fn check(output: Str) {
  var senders = Map<Text, Sender>()
  for line in output.cut_text("\n\n").0.lines() {
    words = line.words().list()
    now = number(words[0])
    match words[1..] {
      [office, "!!", "crashes,", ..] | [_, office, "!!", "crashes", ..] =>
        senders.get_or_insert(office, Sender {}).crash(now)
      [office, "restarts"] => senders[office].restart(now)
      [application, office, _, ..] =>
        senders.get_or_insert(office, Sender {}).read(now, application, words[3..])
      else => {}
    }
  }

  // Every other offer was answered, and every other copy of a traveling slip was dropped.
  for _, sender in senders {
    expect sender.offers.all((_, offer) => offer.is_endless or offer.due is none)
  }
}

fn Offer.is_overdue(self, now: Int) -> Bool { not @is_endless and @due is some(due) and due < now }

fn Sender.crash(edit self, now: Int) {
  for _, edit offer in @offers {
    expect not offer.is_overdue(now)
    offer.due = none
  }
}

// The backlog may go out in any order, at one offer a tick.
fn Sender.restart(edit self, now: Int) {
  due = now + @offers.size - 1
  for _, edit offer in @offers { offer = Offer { ..offer, due, wait: 4, is_in_backlog: true } }
}

fn Sender.read(edit self, now: Int, application: Str, words: [Str]) {
  if @offers.get(application) is some(offer) { expect not offer.is_overdue(now) }
  match words {
    ["saves", _, _, "[completed]" | "[unwound]" | "[waiting", ..] | ["hears", ..] =>
      @offers.swap_remove(application)
    ["saves", "slip", serial, ..] => @offers[application] = Offer { serial, due: now }
    ["offers", "slip", serial, ..]
      | ["has", "no", "answer,", "and", "offers", "slip", serial, ..] =>
        @send(now, application, serial)
    ["keeps", "offering", "slip", serial, ..] => {
      @send(now, application, serial)
      @offers[application].is_endless = true
    }
    else => {}
  }
}

fn Sender.send(edit self, now: Int, application: Str, serial: Str) {
  offer = @offers[application]
  expect offer.serial == serial and not offer.is_endless
  if offer.is_in_backlog {
    expect now > @last_turn
    @last_turn = now
  } else {
    expect offer.due == now
  }

  @offers[application] = Offer { serial, due: now + offer.wait, wait: min(2 * offer.wait, 64) }
}
