// These tests run the real main on a simulated machine.
import server/scenarios { CommandResult, run_command, write_file }

const bakery = """
  offices desk registry permits
  step reserve by registry undo release
  step permit by permits irreversible
  submit bakery to desk for permit reserve
  """

const bakery_trace = """
     0  bakery  desk      takes in the application
     0  bakery  desk      saves slip 1 [to do: reserve, permit]
     0  bakery  desk      offers slip 1 to registry for reserve
     1  bakery  registry  accepts slip 1 and does reserve
     1  bakery  registry  saves slip 2 [to do: permit; way back: release at registry]
     1  bakery  registry  offers slip 2 to permits for permit
     2  bakery  desk      hears that registry accepted slip 1, and drops its copy
     2  bakery  permits   accepts slip 2 and does permit
     2  bakery  permits   saves slip 3 [completed]
     3  bakery  registry  hears that permits accepted slip 2, and drops its copy

  bakery: completed
    reserve by registry
    permit by permits

  """

fn with_tool(scene: fn()) {
  scenarios.run(main, autostart: false, files: [("in", bakery)], scene)
}

fn rejection(message: Str) -> CommandResult {
  CommandResult { exit_code: 2, stderr: "slips: {message}\n" }
}

test "a script comes from a file or from standard input" with scenarios {
  with_tool(() => {
    expect run_command("in") == CommandResult { stdout: bakery_trace }
    expect run_command("", input: bakery) == CommandResult { stdout: bakery_trace }
    expect run_command("", input: "") == CommandResult {}
  })
}

test "nothing is run if the script can't be read" with scenarios {
  with_tool(() => {
    expect run_command("x") == rejection(`"x": no such file or folder`)
    expect run_command("", input: "{bakery}\nfly") == rejection(`line 5: there's no command "fly"`)
    write_file("binary", [0xff])
    expect run_command("binary") == rejection("the script isn't UTF-8")
  })
}

test "a tick that's too large is refused, and so is a step that's submitted twice" with scenarios {
  start = "offices desk\nstep reserve by desk undo release\nsubmit shop to desk"
  with_tool(() => {
    expect run_command("", input: "{start} at 1000001 for reserve\n")
      == rejection(`line 3: expected a number from 0 to 1000000, but found "1000001"`)
    expect run_command("", input: "{start} for reserve reserve\n")
      == rejection(`line 3: "reserve" is listed twice`)
  })
}

test "a command that follows a lone carriage return isn't dropped" with scenarios {
  mixed = "# One shop\roffices desk registry\r\nstep reserve by registry undo release\n"
    + "submit shop to desk for reserve # the name is taken\rrefuse reserve\r\rlose acceptance\r"
  trace = """
       0  shop  desk      takes in the application
       0  shop  desk      saves slip 1 [to do: reserve]
       0  shop  desk      offers slip 1 to registry for reserve
       1  shop  registry  refuses slip 1 for reserve
       2  shop  desk      hears that registry refused slip 1
       2  shop  desk      saves slip 2 [unwound]

    shop: unwound, since reserve was refused

    The fault on line 7 never struck.

    """
  with_tool(() => {
    expect run_command("", input: mixed) == CommandResult { stdout: trace }
  })
}

test "an office can't be called itself or again" with scenarios {
  itself = """
    offices desk itself
    step reserve by itself undo release
    submit shop to desk for reserve
    """
  with_tool(() => {
    expect run_command("", input: itself) == rejection(`line 1: an office can't be called "itself"`)
    expect run_command("", input: "# Offices\roffices desk\roffices again\r")
      == rejection(`line 3: an office can't be called "again"`)
  })
}

test "columns line up for wide characters and combining accents" with scenarios {
  names = """
    offices desk 登記所 cafe\u{301}
    step itself by 登記所 undo again
    step inspect by cafe\u{301} undo cancel
    submit パン屋 to desk for itself inspect
    submit shop to desk at 9999 for inspect
    """
  trace = """
       0  パン屋  desk    takes in the application
       0  パン屋  desk    saves slip 1 [to do: itself, inspect]
       0  パン屋  desk    offers slip 1 to 登記所 for itself
       1  パン屋  登記所  accepts slip 1 and does itself
       1  パン屋  登記所  saves slip 2 [to do: inspect; way back: again at 登記所]
       1  パン屋  登記所  offers slip 2 to cafe\u{301} for inspect
       2  パン屋  desk    hears that 登記所 accepted slip 1, and drops its copy
       2  パン屋  cafe\u{301}    accepts slip 2 and does inspect
       2  パン屋  cafe\u{301}    saves slip 3 [completed]
       3  パン屋  登記所  hears that cafe\u{301} accepted slip 2, and drops its copy
    9999  shop    desk    takes in the application
    9999  shop    desk    saves slip 1 [to do: inspect]
    9999  shop    desk    offers slip 1 to cafe\u{301} for inspect
    10000  shop    cafe\u{301}    accepts slip 1 and does inspect
    10000  shop    cafe\u{301}    saves slip 2 [completed]
    10001  shop    desk    hears that cafe\u{301} accepted slip 1, and drops its copy

    パン屋: completed
      itself by 登記所
      inspect by cafe\u{301}

    shop: completed
      inspect by cafe\u{301}

    """
  with_tool(() => {
    expect run_command("", input: names) == CommandResult { stdout: trace }
  })
}

test "a seed repeats its chaos" with scenarios {
  with_tool(() => {
    write_file("storm", "{bakery}\nchaos 40 percent until 200")
    expect run_command("storm --seed 7") == run_command("storm --seed 7")
    expect run_command("storm --seed 7") != run_command("storm --seed 8")
    calm = each("chaos 0 percent until 200", "chaos 100 percent until 0")
    expect run_command("", input: "{bakery}\n{calm}") == CommandResult { stdout: bakery_trace }
  })
}

// People keep seeds, so a change in how chaos draws its faults would break their scripts.
test "a seed gives the trace that it always has" with scenarios {
  storm = """
    offices desk registry annex permits
    step reserve by registry or annex undo release
    step permit by permits irreversible
    submit shop to desk for reserve permit
    chaos 25 percent until 30
    """
  trace = """
       0  shop  desk      takes in the application
       0  shop  desk      saves slip 1 [to do: reserve, permit]
       0  shop  desk      offers slip 1 to registry for reserve
       1  shop  registry  accepts slip 1 and does reserve
       1  shop  registry  saves slip 2 [to do: permit; way back: release at registry]
       1  shop  registry  offers slip 2 to permits for permit
       2  shop  desk      !! crashes before it reads the acceptance, and is down for 3 ticks
       2  shop  permits   refuses slip 2 for permit
       3  shop  registry  hears that permits refused slip 2
       3  shop  registry  saves slip 3 [unwinding: release at registry]
       3  shop  registry  offers slip 3 to itself for release
       3  shop  registry  accepts slip 3 and undoes reserve with release
       3  shop  registry  saves slip 4 [unwound]
       5        desk      restarts
       5  shop  desk      has no answer, and offers slip 1 to registry again
       5  shop            !! the offer of slip 1 from desk to registry is lost
       9  shop  desk      has no answer, and offers slip 1 to registry again
      10  shop  registry  has already accepted slip 1, and says so again
      11  shop  desk      !! crashes before it reads the acceptance, and is down for 1 tick
      12        desk      restarts
      12  shop  desk      has no answer, and offers slip 1 to registry again
      13  shop  registry  !! crashes before it reads the offer, and is down for 10 ticks
      16  shop  desk      has no answer, and offers slip 1 to registry again
      16  shop            !! the offer of slip 1 from desk to registry will arrive twice, 3 ticks apart
      17  shop            !! the offer of slip 1 from desk to registry finds the office down
      20  shop            !! the offer of slip 1 from desk to registry finds the office down
      23        registry  restarts
      24  shop  desk      has no answer, and offers slip 1 to registry again
      25  shop  registry  has already accepted slip 1, and says so again
      26  shop  desk      hears that registry accepted slip 1, and drops its copy

    shop: unwound, since permit was refused
      reserve by registry
      release by registry

    """
  with_tool(() => {
    expect run_command("--seed 7", input: storm) == CommandResult { stdout: trace }
  })
}

const examples = embed "../examples/"

table ending_of(example: Str) -> Str {
  "alternate.txt" => "bakery: completed\n  reserve-name by annex\n"
  "unwind.txt"    => "  cancel-inspection by fire\n  release-name by registry\n"
  "person.txt"    => "  41  bakery  registry  saves slip 7 [completed]\n"
  "resume.txt"    => "  publish-notice by annex\n\nThe office gazette is down for good.\n"
  "silence.txt"   => "bakery: stuck at registry"
  "withdraw.txt"  => "  release-name by registry\n\nThe withdrawal of cafe came too late.\n"
  else            => "\nkiosk: "
}

test "each example shows what it says, and all its faults strike" with scenarios {
  with_tool(
    () => for (name, contents) in examples {
      write_file("example", contents)
      run = run_command("example")
      expect run.exit_code == 0 and run.stdout.contains(ending_of(name))
      expect not run.stdout.contains("never struck")
    }
  )
}
