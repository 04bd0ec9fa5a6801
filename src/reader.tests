// Takes what the program printed apart, for the judges. Like them, it shares no code with the
// program. It panics on a sentence that it doesn't know, so none can slip past a judge unread.

// Where a saved slip is going. At rest, it has ended or waits for a person.
pub type Heading = to_step | to_undo | at_rest

pub type Event =
  | waits_at_door
  | takes_in_application
  | takes_in_withdrawal
  | is_told_to_try(named: Text?)
  | cannot_send(to: Text)
  | finds_nothing
  | saves(serial: Int, heading: Heading)
  | offers(serial: Int, to: Text?, action: Text)  // `to` is none for an offer to itself
  | offers_again(serial: Int)
  | keeps_offering(serial: Int)
  | does(serial: Int, step: Text)
  | undoes(serial: Int, step: Text, undo: Text)
  | refuses(serial: Int, action: Text)
  | refuses_as_withdrawn(serial: Int, action: Text)
  | answers_again
  | hears_acceptance(from: Text, serial: Int)
  | hears_refusal(from: Text, serial: Int)
  | ignores_late_message
  | sends_notice(to: Text)
  | sends_notice_again(to: Text)
  | keeps_sending_notice(to: Text)
  | learns(from: Text)
  | answers_notice
  | hears_receipt(from: Text)
  | mishap_in_transit
  | finds_down(office: Text)
  | crashes(ticks: Int?)  // none for good
  | restarts

// A column that's blank is none.
pub data Line { tick: Int, application: Text?, office: Text?, event: Event }

// These two are for events that always have that column.
pub fn Line.subject(self) -> Str { @application else panic("the line has no application") }
pub fn Line.actor(self) -> Str { @office else panic("the line has no office") }

pub data Printout {
  lines: List<Line> = [],
  summaries: Map<Text, Text> = Map(),  // each application's part of the summary, without its name
  remarks: List<Text> = [],
}

pub fn Printout.calls_closed(self, office: Str) -> Bool {
  @remarks.has("The office {office} is down for good.")
}

// `offices` are all those that the script declares. Every name has to be in ASCII.
pub fn read_printout(output: Str, offices: [Text]) -> Printout {
  var printout = Printout {}
  paragraphs = output.trim_end().split_text("\n\n").list()
  for paragraph in paragraphs[1..] {
    if paragraph.cut_text(": ") is (application, some(summary)) {
      printout.summaries[application] = "{summary}\n"
    } else {
      printout.remarks.extend(paragraph.lines().map(remark => "{remark}"))
    }
  }

  application_width = widest(printout.summaries.keys())
  office_width = widest(offices)
  for text in paragraphs[0].lines() {
    (tick, some(columns)) = text.trim_start().cut_text("  ") else panic("a line has columns")
    (application, rest) = read_column(columns, application_width)
    (office, sentence) = read_column(rest, office_width)
    printout.lines.push(Line { tick: number(tick), application, office, event: event(sentence) })
  }

  printout
}

fn widest(names: [Text]) -> Int { names.map(name => name.size).max() else 0 }
fn number(word: Str) -> Int { word.to_int() else panic("expected a number") }

// Returns the name in the column, and what follows it.
fn read_column(text: Str, width: Int) -> (Text?, Str) {
  name = text[..width].trim_end()
  rest = text[width..].strip_prefix("  ") else panic("two spaces follow a column")
  if name.is_empty() { (none, rest) } else { ("{name}", rest) }
}

const brackets = ascii_set(";[]()")

// The patterns leave out the punctuation.
fn event(sentence: Str) -> Event {
  plain = sentence.replace(",", "")
  match plain.words().map(word => word.trim_chars(brackets))[..] {
    ["is", "down", "so", "a", "person", "waits", ..] => :waits_at_door
    ["takes", "in", "the", "application"] => :takes_in_application
    ["takes", "in", "the", "withdrawal"] => :takes_in_withdrawal
    ["is", "told", "by", "a", "person", "to", "try", "again"] => :is_told_to_try(none)
    ["is", "told", "by", "a", "person", "to", "try", named] => :is_told_to_try(named)
    ["can't", "send", "the", "slip", "to", to, ..] => :cannot_send(to)
    ["a", "person", "finds", "nothing", ..] => :finds_nothing
    ["saves", "slip", serial, first_word, ..] => :saves(number(serial), heading(first_word))
    ["offers", "slip", serial, "to", "itself", "for", action] =>
      :offers(number(serial), none, action)
    ["offers", "slip", serial, "to", to, "for", action] => :offers(number(serial), to, action)
    ["has", "no", "answer", "and", "offers", "slip", serial, ..] => :offers_again(number(serial))
    ["keeps", "offering", "slip", serial, ..] => :keeps_offering(number(serial))
    ["accepts", "slip", serial, "and", "does", step] => :does(number(serial), step)
    ["accepts", "slip", serial, "and", "undoes", step, "with", undo] =>
      :undoes(number(serial), step, undo)
    ["refuses", "slip", serial, "for", action] => :refuses(number(serial), action)
    ["refuses", "slip", serial, "for", action, "since", "it's", "withdrawn"] =>
      :refuses_as_withdrawn(number(serial), action)
    ["has", "already", "accepted" | "refused", ..] => :answers_again
    ["hears", "that", from, "accepted", "slip", serial, "and", "drops", "its", "copy"] =>
      :hears_acceptance(from, number(serial))
    ["hears", "that", from, "refused", "slip", serial] => :hears_refusal(from, number(serial))
    ["ignores", "a", "late", ..] => :ignores_late_message
    ["sends", "a", "notice", "to", to] => :sends_notice(to)
    ["has", "no", "receipt", .., to, "again"] => :sends_notice_again(to)
    ["keeps", "sending", "a", "notice", "to", to, ..] => :keeps_sending_notice(to)
    ["learns", "of", "the", "withdrawal", "from", from] => :learns(from)
    ["answers", "the", "notice", ..] => :answers_notice
    ["hears", "that", from, "has", "the", "notice"] => :hears_receipt(from)
    ["!!", "the", .., "to", office, "finds", "the", "office", "down"] => :finds_down(office)
    ["!!", "the", ..] => :mishap_in_transit
    ["!!", "crashes", .., "for", "good"] => :crashes(none)
    ["!!", "crashes", .., "for", ticks, "tick" | "ticks"] => :crashes(number(ticks))
    ["restarts"] => :restarts
    else => panic("the trace has a sentence that the judges don't know")
  }
}

table heading(first_word: Str) -> Heading {
  "to"         => :to_step
  "unwinding:" => :to_undo
  "completed" or "unwound" or "withdrawn" or "waiting" => :at_rest
  else         => panic("the trace has a save that the judges don't know")
}

test "a blank column doesn't shift the others" {
  output = """
       0        desk   !! crashes, and is down for 1,000 ticks
       1  shop         !! the notice from annex to desk finds the office down
    10000  shop  annex  !! crashes before it sends anything, and is down for good

    shop: completed
      reserve by annex

    The office annex is down for good.

    """
  expect read_printout(output, ["desk", "annex"]) == Printout {
    lines: [
      Line { tick: 0, application: none, office: "desk", event: :crashes(1000) },
      Line { tick: 1, application: "shop", office: none, event: :finds_down("desk") },
      Line { tick: 10000, application: "shop", office: "annex", event: :crashes(none) },
    ],
    summaries: Map.of_pairs([("shop", "completed\n  reserve by annex\n")]),
    remarks: ["The office annex is down for good."],
  }
}
