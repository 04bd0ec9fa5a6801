// Lays out the trace in columns: the tick, the application, the office and what happened.
import unicode
import ./agenda { Tick }

const tick_width = 4

// One line of the trace. A column that's none is left blank.
pub data Entry { application: Str? = none, office: Str? = none, text: Text }

pub type Trace { application_width: Int, office_width: Int, pub readonly unprinted: Text = "" }

pub fn Trace.new(applications: [Text], offices: [Text]) -> Trace {
  Trace { application_width: widest(applications), office_width: widest(offices) }
}

fn widest(names: [Text]) -> Int { names.map(name => unicode.display_width(name)).max() else 0 }

pub fn Trace.add(edit self, tick: Tick, entry: Entry) {
  @unprinted.add("{tick}".pad_start(tick_width))
  @unprinted.add("  {unicode.pad_end(entry.application else "", @application_width)}")
  @unprinted.add("  {unicode.pad_end(entry.office else "", @office_width)}  {entry.text}\n")
}

// Passes on the lines that have been added since the last call.
pub fn Trace.flush<E>(edit self, print: fn(Str) fails E) {
  print(@unprinted)
  @unprinted.clear()
}
