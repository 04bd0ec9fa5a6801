// Follows a trace line by line, and expects it to keep NOTES.md's rules about outages.

type Timekeeper {
  at_door: Map<Text, List<Text>> = Map(),  // the applications that people wait with, by office
  coming_in: Deque<Text> = Deque(),        // those that waited for the restart that's just happened
  last_in: Text = "",
}

pub fn check(output: Str) {
  var seen = Timekeeper {}
  for line in output.cut_text("\n\n").0.lines() { seen.watch_doors(line.words().list()[1..]) }
  expect seen.coming_in.is_empty()
  expect seen.at_door.all((office, _) => output.contains("The office {office} is down for good."))
}

// Those who wait are served in the order they came, as the first thing that follows a restart.
fn Timekeeper.watch_doors(edit self, words: [Str]) {
  if @coming_in.first() is some(next) {
    if words is [_, _, "takes" | "is", "in" | "told", ..] | [_, "(a", "person", ..] {
      expect words[0] == next
      @last_in = words[0]
      @coming_in.pop_front()
    } else {
      expect words[0] == @last_in and words is [_, _, "saves" | "offers", ..] | [_, "!!", ..]
    }
  }

  match words {
    [application, office, "is", "down,", ..] => @at_door.get_or_insert(office, []).push(application)
    [office, "restarts"] => @coming_in = Deque.of(@at_door.swap_remove(office) else [])
    else => {}
  }
}
