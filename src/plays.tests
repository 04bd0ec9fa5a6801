// How tests play a script and get its output.
import ./script
import ./simulation

pub fn play(text: Str, seed: Int = 1) -> Text {
  var output = ""
  simulation.run(script.parse(text), seed, lines => output.add(lines))
  output
}

const town = """
  offices desk registry annex fire permits gazette
  step reserve by registry or annex undo release
  step inspect by fire undo cancel
  step permit by permits irreversible
  step publish by gazette irreversible
  submit bakery to desk for permit reserve publish inspect
  """

// The town's summary if nothing is refused.
pub const completed = "bakery: completed\n reserve by registry\n inspect by fire\n"
  + " permit by permits\n publish by gazette"

// The output of the town's script with these lines added. Each run of spaces becomes one.
pub fn play_town(lines: [Str]) -> Text {
  var output = play(town + "\n" + lines.join("\n"))
  while output.contains("  ") { output = output.replace("  ", " ") }
  output.trim_end()
}

// Whether the last of these lines, which is a fault, strikes in the town. The desk's first offer is
// sent at tick 0, and arrives at tick 1.
pub fn strikes(lines: Str) -> Bool { not play_town([lines]).ends_with("never struck.") }
