// Takes restarted offices through their backlogs, and skips the turns that the trace wouldn't show.
//
// An office that restarts can't tell which of its requests got out before the crash, so it repeats
// them all. That's its *backlog*. Each tick it gives the request at the front of its outbox a
// *turn*, which repeats it and sends it to the back. It does just one a tick, since a whole backlog
// at once keeps crash-prone offices knocking each other over.
//
// A request to an office that's down for good would be repeated for ever. The trace says that once,
// and from then on the request is *hidden*, until it's answered. Its turn prints nothing, and only
// sends it to the back. Playing those turns would cost the hidden requests times the restarts, so
// they're *skipped*, which changes nothing that's printed:
//
// - Each office has a *forecast* of which of its coming turns are hidden. A request gets into it
//   when its turn comes and it's found to be hidden. The offices themselves know nothing of this.
// - Only the next turn that may not be hidden is *booked* on the agenda. The backlog's beat puts it
//   just where it would have come, had every turn before it been played.
// - Meanwhile the outbox falls behind the clock. Before any job that may change the office, the
//   backlog *catches up*, by sending all the requests that it has skipped to the back at once.
// - That job may answer a hidden request, as a late answer from the closed office does. Its turn
//   will then drop it, and take no tick. So the forecast *doubts* any request that a message could
//   answer, and after catching up, the backlog books the very next turn and looks ahead from there.
import ./agenda { Agenda, Beat, Tick }
import ./forecast { Forecast }
import ./jobs { Booking, Job }
import ./network { Network }
import ./office { Message, NoticeId, Office, Request, offer_id }
import ./slip { OfficeName }

data Backlog {
  beat: Beat,
  turns_left: Int,
  next_turn: Tick,  // when the request at the front has its turn, which may be past
  booked_for: Tick,
  booking: Int = 0,
}

pub type Backlogs {
  under_way: Map<OfficeName, Backlog> = Map(),
  hidden: Set<Request> = Set(),                  // with those that have since been answered
  forecasts: Map<OfficeName, Forecast> = Map(),  // which last from one backlog to the next
  bookings_made: Int = 0,
}

pub fn Backlogs.new() -> Backlogs { Backlogs {} }

// Returns whether the trace has shown the request until now.
pub fn Backlogs.hide(edit self, request: Request) -> Bool { @hidden.add(request) }

// The first turn comes in this tick.
pub fn Backlogs.begin(edit self, office: Str, network: Network, edit agenda: Agenda<Job>) {
  @under_way[office] = Backlog {
    beat: agenda.start_beat(),
    turns_left: network.offices[office].outbox.size(),
    next_turn: agenda.now,
    booked_for: agenda.now,
  }

  @book(office, agenda.now, edit agenda)
}

// The office has crashed. Its next backlog begins with the requests that this one didn't reach.
pub fn Backlogs.abandon(edit self, office: Str) { @under_way.swap_remove(office) }

// The simulation calls this before every job, so no job meets an outbox that has fallen behind.
pub fn Backlogs.prepare_for(edit self, job: Job, edit network: Network, edit agenda: Agenda<Job>) {
  if @hidden.is_empty() { return }
  office = office_changed_by(job, network) else return
  if @under_way.has(office) {
    next_turn = @catch_up(office, edit network, agenda)
    if @under_way[office].booked_for > next_turn { @book(office, next_turn, edit agenda) }
  }

  if job is :arrival(id) { @doubt(network.offices[office], network.message(id)) }
}

// The office whose outbox the job may change, or whose backlog it may end.
fn office_changed_by(job: Job, network: Network) -> OfficeName? {
  match job {
    :cue(:errand(errand)) => match errand.purpose {
      :submit(office, _) | :withdraw(office) => office
      :resume(_) => (try network.journeys.get(errand.application)).slip.holder
    }
    :cue(:crash(office, _)) => office
    :arrival(id) => network.message(id).to
    :timeout(_) => none  // A repeat changes nothing at its office.
    :restart(_) => none  // The office has been down, so it has no backlog.
    :turn(_) => none     // It catches up by itself, if its booking still counts.
  }
}

// Returns the tick of the first turn that isn't over.
fn Backlogs.catch_up(edit self, office: Str, edit network: Network, agenda: Agenda<Job>) -> Tick {
  edit backlog = @under_way[office]
  skipped = agenda.next_tick_of(backlog.beat) - backlog.next_turn
  if skipped > 0 { skip(edit @forecasts[office], edit network, office, skipped) }
  backlog.turns_left -= skipped
  backlog.next_turn += skipped
  backlog.next_turn
}

fn skip(edit forecast: Forecast, edit network: Network, office: Str, count: Size) {
  forecast.skip(count, network.offices[office].outbox.size())
  network.skip_turns(office, count)
}

// A request that the forecast has as hidden has been skipped, so the outbox can find it.
fn Backlogs.doubt(edit self, recipient: Office, message: Message) {
  edit forecast = @forecasts.get(recipient.name) else return
  request = request_at_stake(recipient, message) else return
  if recipient.outbox.position(request) is some(position) { forecast.doubt(position) }
}

// The one request of the recipient's that the message could answer. An offer answers the offer of
// an earlier copy, since it shows that the slip has moved on.
fn request_at_stake(recipient: Office, message: Message) -> Request? {
  match message.body {
    :offer(_) | :answer(_, _) => :offer(offer_id(try recipient.copies.get(message.application())))
    :receipt(application) => :notice(NoticeId { application, to: message.from })
    :notice(_) => none
  }
}

// Has the turn that was booked, and books the next. Returns the request that's to be repeated now,
// if there is one.
pub fn Backlogs.take_turn(
  edit self,
  booking: Booking,
  edit network: Network,
  edit agenda: Agenda<Job>,
) -> Request? {
  office = booking.office
  if @under_way.get(office)?.booking != booking.number { return none }
  now = @catch_up(office, edit network, agenda)
  edit backlog = @under_way[office]
  edit forecast = @forecasts.get_or_insert(office, Forecast())
  while backlog.turns_left > 0 {
    backlog.turns_left -= 1
    var to_repeat: Request? = none
    if is_front_hidden(network.offices[office], @hidden) {
      forecast.hide_front()
      skip(edit forecast, edit network, office, 1)
    } else {
      forecast.play_front()
      to_repeat = network.take_turn(office) else continue
    }

    backlog.next_turn = now + 1
    @book(office, now + 1 + min(backlog.turns_left, forecast.hidden_ahead()), edit agenda)
    return to_repeat
  }

  @under_way.swap_remove(office)
  none
}

fn is_front_hidden(office: Office, hidden: Set<Request>) -> Bool {
  request = office.outbox.first()
  hidden.has(request) and not office.is_answered(request)
}

// This replaces any earlier booking, which stays on the agenda but no longer counts.
fn Backlogs.book(edit self, office: Str, tick: Tick, edit agenda: Agenda<Job>) {
  @bookings_made += 1
  edit backlog = @under_way[office]
  backlog.booking = @bookings_made
  backlog.booked_for = tick
  agenda.add_on_beat(backlog.beat, tick, :turn(Booking { office, number: backlog.booking }))
}
