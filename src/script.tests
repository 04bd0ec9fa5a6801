const header = """
  offices desk registry annex  # a comment

  step reserve by registry or annex undo release
  step permit by desk irreversible
  submit bakery to desk at 3 for permit reserve
  """

// What's wrong with a line that comes after the header.
fn problem(line: Str) -> Text {
  _ = parse("{header}\n{line}") catch e { return "{e.line_number}: {e.problem}" }
  "nothing"
}

test "a script declares offices and steps, and submits applications" {
  reserve = Step { name: "reserve", offices: ["registry", "annex"], undo: "release" }
  permit = Step { name: "permit", offices: ["desk"], undo: none }
  errand = Errand { application: "bakery", purpose: :submit("desk", [permit, reserve]) }
  expect parse(header).cues == [(3, :errand(errand))]
}

test "a withdrawal goes to the office that the application was submitted to" {
  script = parse("{header}\nsubmit cafe to annex for permit\nwithdraw bakery at 7")
  errand = Errand { application: "bakery", purpose: :withdraw("desk") }
  expect script.cues.last() == (7, :errand(errand))
}

test "a script from Windows reads the same" {
  expect parse("\u{feff}" + header.replace("\n", "\r\n")) == parse(header)
}

test "applications, steps and undos may have the names that offices can't" {
  (name, other) = each(("itself", "again"), ("again", "itself"))
  expect problem("step {name} by desk undo {other}\nsubmit {name} to desk for {name}") == "nothing"
}

table LineEnd | text: Str {
  lf          | "\n"
  cr_lf       | "\r\n"
  cr          | "\r"
}

// A fault and an error each record the number of their line.
table Sample | text: Str {
  empty      | ""
  blank      | " "
  comment    | "# refuse permit"
  fault      | "refuse reserve"
  commented  | "lose offer  # once"
  withdrawal | "withdraw bakery at 7"
  mistake    | "offices desk"
}

fn meaning(text: Str) -> (Script?, Text) {
  script = parse(text) catch e { return (none, "{e.line_number}: {e.problem}") }
  (script, "")
}

test "a script means the same, whichever end each line has" (
  header_end: LineEnd,
  lines: List<(LineEnd, Sample)>,
) {
  var plain = "{header}", mixed = header.replace("\n", header_end.text)
  for (end, sample) in lines {
    // The two ends of an empty line can't be CR and then LF, since those make one.
    if mixed.ends_with("\r") and end is :lf { mixed.add("\r") }
    mixed.add("{end.text}{sample.text}")
    plain.add("\n{sample.text}")
  }

  expect meaning(mixed) == meaning(plain)
}

test problem {
  "chaos 101 percent"                     => `6: expected a number from 0 to 100, but found "101"`
  "chaos 1 percent until 5\nchaos"        => "7: a script can have only one chaos line"
  "crash desk now"                        => `6: expected "at", "before" or "after", but found "now"`
  "crash desk at 3"                       => `6: expected "down", but found the end of the line`
  "lose it"                               => `6: expected "offer", "acceptance", "refusal", "notice", "receipt" or "message", but found "it"`
  "delay offer 5"                         => `6: expected "by", but found "5"`
  "resume cafe at 3"                      => `6: no application "cafe" has been declared`
  "resume bakery at 3 with fire"          => `6: no office "fire" has been declared`
  "resume bakery at 3 with"               => "6: expected the office's name, but found the end of the line"
  "resume bakery at 3 annex"              => `6: expected the end of the line, but found "annex"`
  "resume bakery at 3 with annex or desk" => `6: expected the end of the line, but found "or"`
  "withdraw cafe at 3"                    => `6: no application "cafe" has been declared`
  "withdraw bakery 3"                     => `6: expected "at", but found "3"`
  "refuse pay"                            => `6: no step or undo "pay" has been declared`
  "refuse release times 0"                => `6: expected a number from 1 to 1000000, but found "0"`
  "refuse permit until 5 until 6"         => `6: expected the end of the line, but found "until"`
  "fly away"                              => `6: there's no command "fly"`
  "offices"                               => "6: expected the office's name, but found the end of the line"
  "offices fire desk"                     => `6: the name "desk" is already taken`
  "offices a\u{1b}b"                      => "6: a word has a character that can't be printed"
  "step pay by bank undo refund"          => `6: no office "bank" has been declared`
  "step pay by desk or desk"              => `6: "desk" is listed twice`
  "step pay by desk annex"                => `6: expected "or", "undo" or "irreversible", but found "annex"`
  "step pay by desk undo release"         => `6: the name "release" is already taken`
  "step pay by desk irreversible now"     => `6: expected the end of the line, but found "now"`
  "submit bakery to desk for permit"      => `6: the name "bakery" is already taken`
  "submit cafe desk"                      => `6: expected "to", but found "desk"`
  "submit cafe to desk for"               => "6: expected the step's name, but found the end of the line"
  "submit cafe to desk for release"       => `6: no step "release" has been declared`
  "submit cafe to desk for permit permit" => `6: "permit" is listed twice`
  "submit cafe to desk at -1"             => `6: expected a number from 0 to 1000000, but found "-1"`
  "submit cafe to desk at 1000001"        => `6: expected a number from 0 to 1000000, but found "1000001"`
}
