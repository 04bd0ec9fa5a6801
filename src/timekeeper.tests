// Follows a trace line by line, and expects it to keep NOTES.md's rules about outages.
import ./reader { Line, Printout }

const for_good = Int.max_value()

type Timekeeper {
  ends: Map<Text, Int> = Map(),            // the tick on which each office that's down is due back
  at_door: Map<Text, List<Text>> = Map(),  // the applications that people wait with, by office
  coming_in: Deque<Text> = Deque(),        // those that waited for the restart that's just happened
  last_in: Text? = none,
}

pub fn check(printout: Printout) {
  var seen = Timekeeper {}
  for line in printout.lines {
    seen.watch_outages(line)
    seen.watch_doors(line)
  }

  expect seen.ends.all((_, end) => end == for_good)
  expect seen.coming_in.is_empty()
  expect seen.at_door.all((office, _) => printout.calls_closed(office))
}

// An office is down from its crash up to the tick of its restart, and is up for all of that tick.
fn Timekeeper.watch_outages(edit self, line: Line) {
  now = line.tick
  match line.event {
    :crashes(ticks) => {
      office = line.actor()
      expect not @ends.has(office) or @is_down(office, now)
      end = ticks.map(count => now + count) else for_good
      if @ends.get(office) is some(earlier) { expect end >= earlier }
      @ends[office] = end
    }
    :restarts => expect @ends.swap_remove(line.actor()) == now
    :waits_at_door => expect @is_down(line.actor(), now)
    :finds_down(office) => expect @is_down(office, now)
    else => {}
  }
}

fn Timekeeper.is_down(self, office: Str, now: Int) -> Bool {
  @ends.get(office) is some(end) and now < end
}

// Those who wait are served in the order they came, as the first thing that follows a restart.
fn Timekeeper.watch_doors(edit self, line: Line) {
  if @coming_in.first() is some(next) {
    if line.event is :takes_in_application
        | :takes_in_withdrawal
        | :is_told_to_try(_)
        | :cannot_send(_)
        | :finds_nothing {
      expect line.subject() == next
      @last_in = @coming_in.pop_front()
    } else {
      expect @last_in == line.subject()
        and line.event is :saves(_, _) | :offers(_, _, _) | :sends_notice(_) | :mishap_in_transit
    }
  }

  match line.event {
    :waits_at_door => @at_door.get_or_insert(line.actor(), []).push(line.subject())
    :restarts => @coming_in = Deque.of(@at_door.swap_remove(line.actor()) else [])
    else => {}
  }
}
