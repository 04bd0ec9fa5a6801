// Lays out the trace in columns: the tick, the application, the office and what happened.
import unicode
import ./agenda { Tick }

const tick_width = 4
const gap = "  "

// One line of the trace. A column that's none is left blank.
pub data Entry { application: Str? = none, office: Str? = none, text: Text }

pub type Trace { application_width: Int, office_width: Int, pub readonly unprinted: Text = "" }

pub fn Trace.new(applications: [Text], offices: [Text]) -> Trace {
  Trace { application_width: widest(applications), office_width: widest(offices) }
}

fn widest(names: [Text]) -> Int { names.map(name => unicode.display_width(name)).max() else 0 }

pub fn Trace.add(edit self, tick: Tick, entry: Entry) {
  @unprinted.add("{tick}".pad_start(tick_width))
  @unprinted.add(gap)
  @add_column(entry.application, @application_width)
  @add_column(entry.office, @office_width)
  @unprinted.add(entry.text)
  @unprinted.push('\n')
}

fn Trace.add_column(edit self, name: Str?, width: Int) {
  shown = name else ""
  @unprinted.add(shown)
  for _ in unicode.display_width(shown)..width { @unprinted.push(' ') }
  @unprinted.add(gap)
}

// Passes on the lines that have been added since the last call.
pub fn Trace.flush<E>(edit self, print: fn(Str) fails E) {
  print(@unprinted)
  @unprinted.clear()
}
