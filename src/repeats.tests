// Follows a trace line by line, and expects each offer and notice to be sent and repeated on time.
import ./timekeeper { number }

// An offer or a notice that its sender hasn't heard the answer to.
data Request {
  serial: Text,   // empty for a notice
  due: Int?,      // the last tick for its next sending, unless its sender is down
  wait: Int = 4,  // for the answer to that sending
  is_in_backlog: Bool = false,
  is_endless: Bool = false,  // whether the trace has stopped showing it
}

// An offer is filed under its application, and a notice under "APPLICATION OFFICE".
data Sender { requests: Map<Text, Request> = Map(), last_turn: Int = -1 }

pub fn check(output: Str) {
  var senders = Map<Text, Sender>()
  for line in output.cut_text("\n\n").0.lines() {
    words = line.words().list()
    now = number(words[0])
    match words[1..] {
      [office, "!!", "crashes,", ..] | [_, office, "!!", "crashes", ..] =>
        senders.get_or_insert(office, Sender {}).crash(now)
      [office, "restarts"] => senders[office].restart(now)
      [application, office, _, ..] =>
        senders.get_or_insert(office, Sender {}).read(now, application, words[3..])
      else => {}
    }
  }

  // Every other request was answered, and every other copy of a traveling slip was dropped.
  for _, sender in senders {
    expect sender.requests.all((_, request) => request.is_endless or request.due is none)
  }
}

fn Request.is_overdue(self, now: Int) -> Bool {
  not @is_endless and @due is some(due) and due < now
}

fn Sender.crash(edit self, now: Int) {
  for _, edit request in @requests {
    expect not request.is_overdue(now)
    request.due = none
  }
}

// The backlog may go out in any order, at one request a tick.
fn Sender.restart(edit self, now: Int) {
  due = now + @requests.size - 1
  for _, edit request in @requests {
    request = Request { ..request, due, wait: 4, is_in_backlog: true }
  }
}

fn Sender.read(edit self, now: Int, application: Str, words: [Str]) {
  if @requests.get(application) is some(offer) { expect not offer.is_overdue(now) }
  match words {
    ["hears", "that", to, "has", "the", "notice"] => {
      notice = @requests.swap_remove("{application} {to}") else panic("no notice was unanswered")
      expect not notice.is_overdue(now)
    }
    ["saves", _, _, "[completed]" | "[unwound]" | "[withdrawn]" | "[waiting", ..] | ["hears", ..] =>
      @requests.swap_remove(application)
    ["saves", "slip", serial, ..] => @requests[application] = Request { serial, due: now }
    ["offers", "slip", serial, ..]
      | ["has", "no", "answer,", "and", "offers", "slip", serial, ..] =>
        @send(now, application, serial)
    ["keeps", "offering", "slip", serial, ..] => {
      @send(now, application, serial)
      @requests[application].is_endless = true
    }
    ["sends", "a", "notice", "to", to] => @requests["{application} {to}"] = Request {
      serial: "",
      due: now + 4,
      wait: 8,
    }
    ["has", "no", "receipt,", .., to, "again"] => @send(now, "{application} {to}", "")
    ["keeps", "sending", "a", "notice", "to", to, ..] => {
      @send(now, "{application} {to}", "")
      @requests["{application} {to}"].is_endless = true
    }
    else => {}
  }
}

fn Sender.send(edit self, now: Int, key: Str, serial: Str) {
  request = @requests[key]
  expect request.serial == serial and not request.is_endless
  if request.is_in_backlog {
    expect now > @last_turn
    @last_turn = now
  } else {
    expect request.due == now
  }

  @requests[key] = Request { serial, due: now + request.wait, wait: min(2 * request.wait, 64) }
}
