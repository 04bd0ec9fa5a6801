// Follows a trace line by line, and expects it to keep NOTES.md's rules about outages.

const for_good = Int.max_value()

type Timekeeper {
  ends: Map<Text, Int> = Map(),            // the tick on which each office that's down is due back
  at_door: Map<Text, List<Text>> = Map(),  // the applications that people wait with, by office
  coming_in: Deque<Text> = Deque(),        // those that waited for the restart that's just happened
  last_in: Text = "",
}

pub fn check(output: Str) {
  var seen = Timekeeper {}
  for line in output.cut_text("\n\n").0.lines() {
    words = line.words().list()
    seen.watch_outages(number(words[0]), words[1..])
    seen.watch_doors(words[1..])
  }

  expect seen.ends.all((_, end) => end == for_good)
  expect seen.coming_in.is_empty()
  expect seen.at_door.all((office, _) => output.contains("The office {office} is down for good."))
}

pub fn number(word: Str) -> Int {
  word.replace(",", "").to_int() else panic("expected a number")
}

// An office is down from its crash up to the tick of its restart, and is up for all of that tick.
fn Timekeeper.watch_outages(edit self, now: Int, words: [Str]) {
  match words {
    [office, "!!", "crashes,", ..] | [_, office, "!!", "crashes", ..] => {
      expect not @ends.has(office) or @is_down(office, now)
      end = if words.last() == "good" { for_good } else { now + number(words[words.size - 2]) }
      if @ends.get(office) is some(earlier) { expect end >= earlier }
      @ends[office] = end
    }
    [office, "restarts"] => expect @ends.swap_remove(office) == now
    [_, office, "is", "down,", ..] => expect @is_down(office, now)
    [_, "!!", _, _, _, _, _, "from", _, "to", office, "finds", ..] => expect @is_down(office, now)
    [_, "!!", _, _, "from", _, "to", office, "finds", ..] => expect @is_down(office, now)
    else => {}
  }
}

fn Timekeeper.is_down(self, office: Str, now: Int) -> Bool {
  @ends.get(office) is some(end) and now < end
}

// Those who wait are served in the order they came, as the first thing that follows a restart.
fn Timekeeper.watch_doors(edit self, words: [Str]) {
  if @coming_in.first() is some(next) {
    if words is [_, _, "takes" | "is", "in" | "told", ..]
        | [_, _, "can't", ..]
        | [_, "(a", "person", ..] {
      expect words[0] == next
      @last_in = words[0]
      @coming_in.pop_front()
    } else {
      expect words[0] == @last_in
        and words is [_, _, "saves" | "offers" | "sends", ..] | [_, "!!", ..]
    }
  }

  match words {
    [application, office, "is", "down,", ..] => @at_door.get_or_insert(office, []).push(application)
    [office, "restarts"] => @coming_in = Deque.of(@at_door.swap_remove(office) else [])
    else => {}
  }
}
