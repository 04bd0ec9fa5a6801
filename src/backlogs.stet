// Takes restarted offices through their backlogs, and skips the turns that the trace wouldn't show.
//
// An office that restarts can't tell which of its requests got out before the crash, so it repeats
// them all. That's its *backlog*. Each tick it gives the request at the front of its outbox a
// *turn*, which repeats it and sends it to the back. It does just one a tick, since a whole backlog
// at once keeps crash-prone offices knocking each other over.
//
// A request to an office that's down for good would be repeated for ever. The trace says that once,
// and from then on the request is *hidden*, until it's answered. Its turn prints nothing, and only
// sends it to the back. Playing those turns would cost the hidden requests times the restarts, so
// they're *skipped*, which changes nothing that's printed:
//
// - Only the next turn that may not be hidden is *booked* on the agenda. The backlog's beat puts it
//   just where it would have come, had every turn before it been played.
// - Meanwhile the outbox falls behind the clock. Before any job that may change the office, the
//   backlog *catches up*, by sending all the requests that it has skipped to the back at once.
// - That job may answer a hidden request, as a late answer from the closed office does. Such a
//   request is dropped and takes no tick, so the turns after it come sooner. Catching up therefore
//   books the very next turn, which looks ahead again.
import ./agenda { Agenda, Beat, Tick }
import ./jobs { Booking, Job }
import ./network { Network }
import ./office { Request }
import ./slip { OfficeName }

data Backlog {
  beat: Beat,
  turns_left: Int,
  next_turn: Tick,  // when the request at the front has its turn, which may be past
  booked_for: Tick,
  booking: Int = 0,
}

pub type Backlogs {
  under_way: Map<OfficeName, Backlog> = Map(),
  hidden: Set<Request> = Set(),  // with those that have since been answered
  bookings_made: Int = 0,
}

pub fn Backlogs.new() -> Backlogs { Backlogs {} }

// Returns whether the trace has shown the request until now.
pub fn Backlogs.hide(edit self, request: Request) -> Bool { @hidden.add(request) }

// The first turn comes in this tick.
pub fn Backlogs.begin(edit self, office: Str, network: Network, edit agenda: Agenda<Job>) {
  @under_way[office] = Backlog {
    beat: agenda.start_beat(),
    turns_left: network.offices[office].outbox.size(),
    next_turn: agenda.now,
    booked_for: agenda.now,
  }

  @book(office, agenda.now, edit agenda)
}

// The office has crashed. Its next backlog begins with the requests that this one didn't reach.
pub fn Backlogs.abandon(edit self, office: Str) { @under_way.swap_remove(office) }

// The simulation calls this before every job, so no job meets an outbox that has fallen behind.
pub fn Backlogs.prepare_for(edit self, job: Job, edit network: Network, edit agenda: Agenda<Job>) {
  if @hidden.is_empty() { return }
  office = office_changed_by(job, network) else return
  if not @under_way.has(office) { return }
  next_turn = @catch_up(office, edit network, agenda)
  if @under_way[office].booked_for > next_turn { @book(office, next_turn, edit agenda) }
}

// The office whose outbox the job may change, or whose backlog it may end.
fn office_changed_by(job: Job, network: Network) -> OfficeName? {
  match job {
    :cue(:errand(errand)) => match errand.purpose {
      :submit(office, _) | :withdraw(office) => office
      :resume(_) => (try network.journeys.get(errand.application)).slip.holder
    }
    :cue(:crash(office, _)) => office
    :arrival(id) => network.message(id).to
    :timeout(_) => none  // A repeat changes nothing at its office.
    :restart(_) => none  // The office has been down, so it has no backlog.
    :turn(_) => none     // It catches up by itself, if its booking still counts.
  }
}

// Returns the tick of the first turn that isn't over.
fn Backlogs.catch_up(edit self, office: Str, edit network: Network, agenda: Agenda<Job>) -> Tick {
  edit backlog = @under_way[office]
  skipped = agenda.next_tick_of(backlog.beat) - backlog.next_turn
  if skipped > 0 { network.pass_muted_turns(office, skipped) }
  backlog.turns_left -= skipped
  backlog.next_turn += skipped
  backlog.next_turn
}

// Has the turn that was booked, and books the next. Returns the request that's to be repeated now,
// if there is one.
pub fn Backlogs.take_turn(
  edit self,
  booking: Booking,
  edit network: Network,
  edit agenda: Agenda<Job>,
) -> Request? {
  office = booking.office
  if @under_way.get(office)?.booking != booking.number { return none }
  now = @catch_up(office, edit network, agenda)
  edit backlog = @under_way[office]
  while backlog.turns_left > 0 {
    backlog.turns_left -= 1
    request = network.take_turn(office) else continue
    is_hidden = @hidden.has(request)
    if is_hidden { network.mute_last(office) }
    backlog.next_turn = now + 1
    to_skip = min(backlog.turns_left, network.offices[office].outbox.muted_at_front())
    @book(office, now + 1 + to_skip, edit agenda)
    return if is_hidden { none } else { request }
  }

  @under_way.swap_remove(office)
  none
}

// This replaces any earlier booking, which stays on the agenda but no longer counts.
fn Backlogs.book(edit self, office: Str, tick: Tick, edit agenda: Agenda<Job>) {
  @bookings_made += 1
  edit backlog = @under_way[office]
  backlog.booking = @bookings_made
  backlog.booked_for = tick
  agenda.add_on_beat(backlog.beat, tick, :turn(Booking { office, number: backlog.booking }))
}
