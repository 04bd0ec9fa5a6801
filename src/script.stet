// Reads a script, whose lines README.md describes. A name has to be declared before it's used.
import ./agenda { Tick }
import ./faults { Chaos, Effect, Fault, Filter }
import ./line { Line }
import ./office { Kind }
import ./outages { Downtime }
import ./slip { ApplicationName, OfficeName, Step }

// A stalled slip is offered again at a steady rate, so the length of a trace follows from this.
const max_number = 1_000_000

// A person's visit to an office. To resume, they go to whichever office holds the slip by then.
pub data Errand { application: ApplicationName, purpose: Purpose }

pub type Purpose =
  | submit(office: OfficeName, steps: List<Step>)
  | resume(named: OfficeName?)
  | withdraw(office: OfficeName)

// Something that happens at a set time.
pub type Cue = errand(Errand) | crash(OfficeName, Downtime)

pub data Application { submitted_to: OfficeName, has_withdraw_line: Bool = false }

pub data Script {
  offices: Set<OfficeName> = Set(),
  steps: Map<Text, Step> = Map(),
  actions: Set<Text> = Set(),  // the names of the steps, and of what undoes them
  applications: Map<ApplicationName, Application> = Map(),  // in the order of their submit lines
  cues: List<(Tick, Cue)> = [],
  faults: List<Fault> = [],
  chaos: Chaos? = none,
}

pub fn parse(text: Str) -> Script {
  var script = Script {}
  for index, line_text in with_lf_ends(text.trim_prefix("\u{feff}")).lines() {
    var line = Line(index + 1, line_text)
    if line.is_finished() { continue }
    match line.word("a command") {
      "offices" => script.read_offices(edit line)
      "step" => script.read_step(edit line)
      "submit" => script.read_submit(edit line)
      "resume" => script.read_resume(edit line)
      "withdraw" => script.read_withdraw(edit line)
      "refuse" => script.read_refuse(edit line)
      "lose" => script.read_lose(edit line)
      "delay" => script.read_delay(edit line)
      "duplicate" => script.read_duplicate(edit line)
      "crash" => script.read_crash(edit line)
      "chaos" => script.read_chaos(edit line)
      other => fail line.error("there's no command \"{other}\"")
    }

    if not line.is_finished() { fail line.expected("the end of the line") }
  }

  script
}

// A line may end in LF, CR LF or a lone CR.
fn with_lf_ends(text: Str) -> Text { text.replace("\r\n", "\n").replace("\r", "\n") }

fn read_new_name(edit line: Line, kind: Str, is_declared: fn(Str) -> Bool) -> Text {
  name = line.word("the {kind}'s name")
  if is_declared(name) { fail line.error("the name \"{name}\" is already taken") }
  name
}

fn read_known_name(edit line: Line, kind: Str, is_declared: fn(Str) -> Bool) -> Text {
  name = line.word("the {kind}'s name")
  if not is_declared(name) { fail line.error("no {kind} \"{name}\" has been declared") }
  name
}

fn Script.read_office(self, edit line: Line) -> OfficeName {
  read_known_name(edit line, "office", name => @offices.has(name))
}

fn Script.read_application(self, edit line: Line) -> ApplicationName {
  read_known_name(edit line, "application", name => @applications.has(name))
}

fn Script.declare_action(edit self, edit line: Line, kind: Str) -> Text {
  action = read_new_name(edit line, kind, name => @actions.has(name))
  @actions.add(action)
  action
}

fn read_count(edit line: Line) -> Int { line.whole_number(1, max_number) }
fn read_tick(edit line: Line) -> Tick { line.whole_number(0, max_number) }

// offices NAME...
fn Script.read_offices(edit self, edit line: Line) {
  loop {
    office = read_new_name(edit line, "office", name => @offices.has(name))

    // The trace has these words where it could also have an office's name.
    if office is "itself" | "again" { fail line.error("an office can't be called \"{office}\"") }
    @offices.add(office)
    if line.is_finished() { return }
  }
}

// step NAME by OFFICE [or OFFICE]... (undo NAME | irreversible)
fn Script.read_step(edit self, edit line: Line) {
  name = @declare_action(edit line, "step")
  line.keyword("by")
  var offices: List<OfficeName> = [@read_office(edit line)]
  while line.skip("or") {
    office = @read_office(edit line)
    if offices.has(office) { fail line.error("\"{office}\" is listed twice") }
    offices.push(office)
  }

  undo: Text? = if line.skip("undo") {
    @declare_action(edit line, "undo")
  } else if line.skip("irreversible") {
    none
  } else {
    fail line.expected(`"or", "undo" or "irreversible"`)
  }

  @steps[name] = Step { name, offices, undo }
}

// submit APPLICATION to OFFICE [at TICK] for STEP...
fn Script.read_submit(edit self, edit line: Line) {
  application = read_new_name(edit line, "application", name => @applications.has(name))
  line.keyword("to")
  office = @read_office(edit line)
  tick = if line.skip("at") { read_tick(edit line) } else { 0 }
  line.keyword("for")
  var steps = Map<Text, Step>()
  while steps.is_empty() or not line.is_finished() {
    name = line.word("the step's name")
    if steps.has(name) { fail line.error("\"{name}\" is listed twice") }
    steps[name] = @steps.get(name) else fail line.error("no step \"{name}\" has been declared")
  }

  @applications[application] = Application { submitted_to: office }
  @add_errand(tick, application, :submit(office, steps.values()))
}

// resume APPLICATION at TICK [with OFFICE]
fn Script.read_resume(edit self, edit line: Line) {
  application = @read_application(edit line)
  line.keyword("at")
  tick = read_tick(edit line)
  named: OfficeName? = if line.skip("with") { @read_office(edit line) } else { none }
  @add_errand(tick, application, :resume(named))
}

// withdraw APPLICATION at TICK
fn Script.read_withdraw(edit self, edit line: Line) {
  application = @read_application(edit line)
  line.keyword("at")
  @applications[application].has_withdraw_line = true
  office = @applications[application].submitted_to
  @add_errand(read_tick(edit line), application, :withdraw(office))
}

fn Script.add_errand(edit self, tick: Tick, application: Str, take purpose: Purpose) {
  @cues.push((tick, :errand(Errand { application, purpose })))
}

// refuse ACTION [by OFFICE] [FILTER]...
fn Script.read_refuse(edit self, edit line: Line) {
  action = read_known_name(edit line, "step or undo", name => @actions.has(name))
  to: OfficeName? = if line.skip("by") { @read_office(edit line) } else { none }
  @finish_fault(edit line, :refuse, Filter { action, to })
}

// lose KIND [FILTER]...
fn Script.read_lose(edit self, edit line: Line) {
  kind = read_kind(edit line)
  @finish_fault(edit line, :lose, Filter { kind })
}

// delay KIND by TICKS [FILTER]...
fn Script.read_delay(edit self, edit line: Line) {
  kind = read_kind(edit line)
  line.keyword("by")
  ticks = read_count(edit line)
  @finish_fault(edit line, :delay(ticks), Filter { kind })
}

// duplicate KIND after TICKS [FILTER]...
fn Script.read_duplicate(edit self, edit line: Line) {
  kind = read_kind(edit line)
  line.keyword("after")
  ticks = read_count(edit line)
  @finish_fault(edit line, :duplicate(ticks), Filter { kind })
}

// crash OFFICE at TICK DOWNTIME
// crash OFFICE (before | after) KIND DOWNTIME [FILTER]...
fn Script.read_crash(edit self, edit line: Line) {
  office = @read_office(edit line)
  if line.skip("at") {
    tick = read_tick(edit line)
    return @cues.push((tick, :crash(office, read_downtime(edit line))))
  }

  is_before = line.skip("before")
  if not is_before and not line.skip("after") { fail line.expected(`"at", "before" or "after"`) }
  kind = read_kind(edit line)
  downtime = read_downtime(edit line)
  effect: Effect = if is_before { :crash_before(downtime) } else { :crash_after(downtime) }
  @finish_fault(edit line, effect, Filter { kind, to: office })
}

// chaos PERCENT percent until TICK
fn Script.read_chaos(edit self, edit line: Line) {
  if @chaos is not none { fail line.error("a script can have only one chaos line") }
  percent = line.whole_number(0, 100)
  line.keyword("percent")
  line.keyword("until")
  @chaos = Chaos { percent, until: read_tick(edit line) }
}

// down (TICKS | forever)
fn read_downtime(edit line: Line) -> Downtime {
  line.keyword("down")
  if line.skip("forever") { :forever } else { :ticks(read_count(edit line)) }
}

// Returns none for "message", which stands for any kind.
fn read_kind(edit line: Line) -> Kind? {
  for kind in Kind.all {
    if line.skip(kind.name) { return kind }
  }

  if line.skip("message") { return none }
  fail line.expected(`"offer", "acceptance", "refusal", "notice", "receipt" or "message"`)
}

fn Script.finish_fault(edit self, edit line: Line, effect: Effect, take start: Filter) {
  var filter = @read_filter(edit line, start)

  // Only a refusal may go on for ever. Endless losses would make a run that never ends.
  if effect is not :refuse and filter.times is none and filter.until is none { filter.times = 1 }
  @faults.push(Fault { line_number: line.number, effect, filter })
}

// Adds to what the start of the line has said. Each part can be given once, in any order.
fn Script.read_filter(self, edit line: Line, take filter: Filter) -> Filter {
  loop {
    if filter.from is none and line.skip("from") {
      filter.from = @read_office(edit line)
    } else if filter.to is none and line.skip("to") {
      filter.to = @read_office(edit line)
    } else if filter.application is none and line.skip("for") {
      filter.application = @read_application(edit line)
    } else if filter.serial is none and line.skip("slip") {
      filter.serial = read_count(edit line)
    } else if filter.since is none and line.skip("since") {
      filter.since = read_tick(edit line)
    } else if filter.until is none and line.skip("until") {
      filter.until = read_tick(edit line)
    } else if filter.times is none and line.skip("times") {
      filter.times = read_count(edit line)
    } else {
      return filter
    }
  }
}
