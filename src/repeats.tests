// Follows a trace line by line, and expects each offer and notice to be sent and repeated on time.
import ./reader { Line, Printout }

// An office has at most one offer open for an application.
type Name = offer(application: Text) | notice(application: Text, to: Text)

// An offer or a notice that its sender hasn't heard the answer to.
data Request {
  due: Int?,      // the last tick for its next sending, unless its sender is down
  wait: Int = 4,  // for the answer to that sending
  is_in_backlog: Bool = false,
  is_hidden: Bool = false,  // whether the trace has stopped showing it
}

data Sender {
  requests: Map<Name, Request> = Map(),
  serials: Map<Text, Int> = Map(),  // of the slip that it last saved for each application
  last_turn: Int = -1,
}

pub fn check(printout: Printout) {
  var senders = Map<Text, Sender>()
  for line in printout.lines {
    office = line.office else continue
    match line.event {
      :crashes(_) => senders.get_or_insert(office, Sender {}).crash(line.tick)
      :restarts => senders[office].restart(line.tick)
      else => senders.get_or_insert(office, Sender {}).read(line)
    }
  }

  // Every other request was answered, and every other copy of a traveling slip was dropped.
  for _, sender in senders {
    expect sender.requests.all((_, request) => request.is_hidden or request.due is none)
  }
}

fn Request.is_overdue(self, now: Int) -> Bool { not @is_hidden and @due is some(due) and due < now }

fn Sender.crash(edit self, now: Int) {
  for _, edit request in @requests {
    expect not request.is_overdue(now)
    request.due = none
  }
}

// The backlog may go out in any order, at one request a tick.
fn Sender.restart(edit self, now: Int) {
  due = now + @requests.size - 1
  for _, edit request in @requests {
    request = Request { ..request, due, wait: 4, is_in_backlog: true }
  }
}

fn Sender.read(edit self, line: Line) {
  now = line.tick
  application = line.subject()
  offer = Name.offer(application)
  if @requests.get(offer) is some(request) { expect not request.is_overdue(now) }
  match line.event {
    :saves(serial, :to_step | :to_undo) => {
      @requests[offer] = Request { due: now }
      @serials[application] = serial
    }
    :offers(serial, _, _) | :offers_again(serial) | :keeps_offering(serial) => {
      expect @serials[application] == serial
      @send(now, offer, is_hidden: line.event is :keeps_offering(_))
    }
    :saves(_, :at_rest) | :hears_acceptance(_, _) | :hears_refusal(_, _) =>
      @requests.swap_remove(offer)
    :sends_notice(to) => @requests[:notice(application, to)] = Request { due: now + 4, wait: 8 }
    :sends_notice_again(to) => @send(now, :notice(application, to), is_hidden: false)
    :keeps_sending_notice(to) => @send(now, :notice(application, to), is_hidden: true)
    :hears_receipt(from) => {
      notice =
        @requests.swap_remove(:notice(application, from)) else panic("no notice was unanswered")
      expect not notice.is_overdue(now)
    }
    else => {}
  }
}

// `is_hidden` says whether this is the last sending that the trace shows.
fn Sender.send(edit self, now: Int, name: Name, is_hidden: Bool) {
  request = @requests[name]
  expect not request.is_hidden
  if request.is_in_backlog {
    expect now > @last_turn
    @last_turn = now
  } else {
    expect request.due == now
  }

  @requests[name] = Request { due: now + request.wait, wait: min(2 * request.wait, 64), is_hidden }
}
