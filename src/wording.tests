import ./plays { play, play_town }
import ./script

// OFFICE is offered a slip by another office and by itself, is named in a resume and isn't, and
// sends and gets every kind of message.
const errands = """
  offices desk OFFICE
  step permit by desk irreversible
  step publish by OFFICE irreversible
  step reserve by OFFICE undo release
  submit shop to desk for permit publish
  submit cafe to desk for reserve permit
  submit farm to OFFICE for reserve permit
  refuse permit for cafe
  refuse publish times 3
  resume shop at 100
  resume shop at 200 with desk
  resume shop at 300 with OFFICE
  resume shop at 400
  withdraw cafe at 500
  withdraw farm at 500
  lose offer times 3
  lose notice
  duplicate message after 9 until 600
  crash OFFICE at 700 down forever
  withdraw shop at 800
  """

// What the trace's lines say, after the tick, the application and the office.
fn sentences() -> Set<Text> {
  output = play(errands)
  start = "   0  shop  OFFICE  ".size
  Set.of(output.cut_text("\n\n").0.lines().map(line => "{line[start..]}"))
}

fn can_name_an_office(word: Str) -> Bool {
  _ = script.parse("offices {word}") catch _ { return false }
  true
}

test "a word of the trace can name an office unless two events would then read the same" {
  said = sentences()
  words =
    Set.of(said.keys().join(" ").words().map(word => "{word.trim_chars(ascii_set(",;:[]()"))}"))
  misjudged = words.keys().filter(word => {
    renamed = Set.of(said.map(sentence => sentence.replace("OFFICE", word)))
    word != "desk" and can_name_an_office(word) != (renamed.size == said.size)
  })

  expect misjudged == []
}

test "each save shows what's left to do, or to undo" {
  output = play_town(["refuse permit", "refuse release times 1", "resume bakery at 20"])
  expect output.lines().filter_map(line => line.cut_text(" saves slip ").1) == [
    "1 [to do: reserve, inspect, permit, publish]",
    "2 [to do: inspect, permit, publish; way back: release at registry]",
    "3 [to do: permit, publish; way back: cancel at fire, release at registry]",
    "4 [unwinding: cancel at fire, release at registry]",
    "5 [unwinding: release at registry]",
    "6 [waiting for a person; unwinding: release at registry]",
    "7 [unwinding: release at registry]",
    "8 [unwound]",
  ]
}
