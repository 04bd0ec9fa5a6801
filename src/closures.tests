// What happens when an office closes, which is to go down for good, while others need it.
import random
import ./plays { play, play_town }

const desks: List<Text> = ["north", "south", "east"]

const town = """
  offices north south east registry
  step file by north or south undo unfile
  step reserve by registry undo release
  step check by south or east undo uncheck
  step permit by east or north irreversible

  """

const workflows: List<Text> = ["reserve", "file reserve", "file reserve check", "check permit"]

// The slip waits at south for an undo by north, and once it's resumed, its offers are lost.
fn slowly_resumed(application: Str, tick: Int) -> Text {
  """
    submit {application} to south for file check permit
    refuse permit for {application}
    refuse unfile for {application} times 1
    resume {application} at {tick}
    lose offer for {application} since {tick} times 6

    """
}

// The registry closes early on, often before its answers have arrived. Applications, withdrawals,
// resumes, late answers and slips on their way back then reach desks that are going through their
// backlogs. `size` is the number of shops, and of the desks' scripted crashes.
pub fn draw_closure(edit rng: random.Rng, size: Int) -> Text {
  span = size * [3, 10, size][rng.below(3)]
  closing = rng.below([2, size][rng.below(2)])
  var text = "{town}crash registry at {closing} down forever\n"
  for number in 0..size {
    tick = rng.below([closing + 1, closing + 1, span][rng.below(3)])
    steps = workflows[rng.below(4)]
    text.add("submit shop{number} to {desks[rng.below(3)]} at {tick} for {steps}\n")
    text.add("crash {desks[rng.below(3)]} at {rng.below(span)} down {1 + rng.below(3)}\n")
    text.add(match rng.below(8) {
      0 => "withdraw shop{number} at {tick + rng.below(3)}\n"
      1 => "withdraw shop{number} at {rng.below(span)}\n"
      2 =>
        "refuse check for shop{number}\ndelay refusal by {1 + rng.below(span)} for shop{number}\n"
      3 => slowly_resumed("cafe{number}", rng.below(span))
      4 => "lose offer for shop{number} times {1 + rng.below(9)}\n"
      else => ""
    })

    if rng.chance(0.6) {
      text.add("delay message by {1 + rng.below(span)} from registry for shop{number} times 9\n")
    }
  }

  if rng.chance(0.5) { text.add("chaos {rng.below(10)} percent until {span}\n") }
  text
}

test "offices that wait on a closed one say so once, in turn" {
  output = play("""
    offices registry desk0 desk1
    step reserve by registry undo release
    crash registry at 0 down forever
    submit shop0 to desk0 for reserve
    submit shop1 to desk1 for reserve
    submit shop2 to desk0 for reserve
    submit shop3 to desk1 for reserve
    crash desk0 at 2 down 5
    crash desk1 at 2 down 5
    crash desk0 at 1000 down 5
    crash desk1 at 1000 down 5
    """)
  expect output == """
       0         registry  !! crashes, and is down for good
       0  shop0  desk0     takes in the application
       0  shop0  desk0     saves slip 1 [to do: reserve]
       0  shop0  desk0     offers slip 1 to registry for reserve
       0  shop1  desk1     takes in the application
       0  shop1  desk1     saves slip 1 [to do: reserve]
       0  shop1  desk1     offers slip 1 to registry for reserve
       0  shop2  desk0     takes in the application
       0  shop2  desk0     saves slip 1 [to do: reserve]
       0  shop2  desk0     offers slip 1 to registry for reserve
       0  shop3  desk1     takes in the application
       0  shop3  desk1     saves slip 1 [to do: reserve]
       0  shop3  desk1     offers slip 1 to registry for reserve
       1  shop0            !! the offer of slip 1 from desk0 to registry finds the office down
       1  shop1            !! the offer of slip 1 from desk1 to registry finds the office down
       1  shop2            !! the offer of slip 1 from desk0 to registry finds the office down
       1  shop3            !! the offer of slip 1 from desk1 to registry finds the office down
       2         desk0     !! crashes, and is down for 5 ticks
       2         desk1     !! crashes, and is down for 5 ticks
       7         desk0     restarts
       7         desk1     restarts
       7  shop0  desk0     keeps offering slip 1 to registry (not shown)
       7  shop1  desk1     keeps offering slip 1 to registry (not shown)
       8  shop2  desk0     keeps offering slip 1 to registry (not shown)
       8  shop3  desk1     keeps offering slip 1 to registry (not shown)
    1000         desk0     !! crashes, and is down for 5 ticks
    1000         desk1     !! crashes, and is down for 5 ticks
    1005         desk0     restarts
    1005         desk1     restarts

    shop0: stuck at desk0, on its way to registry for reserve

    shop1: stuck at desk1, on its way to registry for reserve

    shop2: stuck at desk0, on its way to registry for reserve

    shop3: stuck at desk1, on its way to registry for reserve

    The office registry is down for good.

    """
}

test "an office that's silent for good isn't passed over, even if it meant to refuse" {
  output = play_town(["crash registry after offer down forever", "refuse reserve by registry"])
  expect output.ends_with("""
     4 bakery desk keeps offering slip 1 to registry (not shown)

    bakery: stuck at desk, on its way to registry for reserve

    The office registry is down for good.
    """)
}

test "an offer to a closed office is mentioned once, however often its sender restarts" {
  output = play_town([
    "crash registry at 0 down forever",
    "crash desk at 10 down 5",
    "crash desk at 30 down 5",
  ])
  expect output.count("keeps offering") == 1
}

test "each notice to a closed office is mentioned once, though its sender restarts" {
  output = play_town([
    "crash annex at 0 down forever",
    "crash gazette at 0 down forever",
    "withdraw bakery at 0",
    "crash desk at 10 down 5",
  ])
  expect output.count("keeps sending a notice to annex (not shown)") == 1
  expect output.count("keeps sending a notice to gazette (not shown)") == 1
}

test "the summary counts a step that an office did just before it went down for good" {
  output = play_town(["crash registry after offer down forever"])
  expect output.contains(
    "stuck at registry, on its way to fire for inspect\n reserve by registry\n"
  )
}

test "a withdrawal doesn't free a slip from an office that's down for good" {
  output = play("""
    offices desk registry annex
    step reserve-name by registry or annex undo release-name
    submit bakery to desk for reserve-name
    crash registry before offer down forever
    withdraw bakery at 2
    """)
  expect output == """
       0  bakery  desk      takes in the application
       0  bakery  desk      saves slip 1 [to do: reserve-name]
       0  bakery  desk      offers slip 1 to registry for reserve-name
       1  bakery  registry  !! crashes before it reads the offer, and is down for good
       2  bakery  desk      takes in the withdrawal
       2  bakery  desk      sends a notice to registry
       2  bakery  desk      sends a notice to annex
       3  bakery            !! the notice from desk to registry finds the office down
       3  bakery  annex     learns of the withdrawal from desk
       3  bakery  annex     answers the notice from desk
       4  bakery  desk      keeps offering slip 1 to registry (not shown)
       4  bakery  desk      hears that annex has the notice
       6  bakery  desk      keeps sending a notice to registry (not shown)

    bakery: stuck at desk, on its way to registry for reserve-name

    The office registry is down for good.

    """
}

test "late answers from a closed office still count after their desk has restarted" {
  output = play("""
    offices desk registry annex
    step reserve by registry or annex undo release
    submit shop to desk for reserve
    submit cafe to desk for reserve
    submit farm to desk for reserve
    refuse reserve by registry for farm
    delay acceptance by 40 for shop
    delay acceptance by 19 for cafe
    delay refusal by 19
    crash registry at 2 down forever
    crash desk at 10 down 2
    crash desk at 18 down 2
    lose offer to annex
    """)
  expect output == """
       0  shop  desk      takes in the application
       0  shop  desk      saves slip 1 [to do: reserve]
       0  shop  desk      offers slip 1 to registry for reserve
       0  cafe  desk      takes in the application
       0  cafe  desk      saves slip 1 [to do: reserve]
       0  cafe  desk      offers slip 1 to registry for reserve
       0  farm  desk      takes in the application
       0  farm  desk      saves slip 1 [to do: reserve]
       0  farm  desk      offers slip 1 to registry for reserve
       1  shop  registry  accepts slip 1 and does reserve
       1  shop  registry  saves slip 2 [completed]
       1  shop            !! the acceptance of slip 1 from registry to desk is delayed by 40 ticks
       1  cafe  registry  accepts slip 1 and does reserve
       1  cafe  registry  saves slip 2 [completed]
       1  cafe            !! the acceptance of slip 1 from registry to desk is delayed by 19 ticks
       1  farm  registry  refuses slip 1 for reserve
       1  farm            !! the refusal of slip 1 from registry to desk is delayed by 19 ticks
       2        registry  !! crashes, and is down for good
       4  shop  desk      keeps offering slip 1 to registry (not shown)
       4  cafe  desk      keeps offering slip 1 to registry (not shown)
       4  farm  desk      keeps offering slip 1 to registry (not shown)
      10        desk      !! crashes, and is down for 2 ticks
      12        desk      restarts
      18        desk      !! crashes, and is down for 2 ticks
      20        desk      restarts
      21  cafe  desk      hears that registry accepted slip 1, and drops its copy
      21  farm  desk      hears that registry refused slip 1
      21  farm  desk      saves slip 2 [to do: reserve]
      21  farm  desk      offers slip 2 to annex for reserve
      21  farm            !! the offer of slip 2 from desk to annex is lost
      25  farm  desk      has no answer, and offers slip 2 to annex again
      26  farm  annex     accepts slip 2 and does reserve
      26  farm  annex     saves slip 3 [completed]
      27  farm  desk      hears that annex accepted slip 2, and drops its copy
      42  shop  desk      hears that registry accepted slip 1, and drops its copy

    shop: completed
      reserve by registry

    cafe: completed
      reserve by registry

    farm: completed
      reserve by annex

    The office registry is down for good.

    """
}

// The registry passes the shop's slip back to the desk, and closes. So the desk's hidden offer is
// answered by an offer, and not by an acceptance.
test "an offer whose slip has come back takes no tick of the next backlog" {
  output = play("""
    offices desk registry annex
    step reserve by registry undo release
    step file by desk undo unfile
    step check by annex undo uncheck
    submit farm to desk for reserve
    submit shop to desk for reserve file
    submit cafe to desk for check
    lose acceptance from registry times 2
    delay offer by 20 from registry
    lose offer to annex until 30
    crash registry at 2 down forever
    crash desk at 8 down 2
    crash desk at 28 down 2
    """)
  expect output.contains("  12  cafe  desk      has no answer")
  expect output.contains("  22  shop  desk      accepts slip 2 and does file")
  expect output.contains("  31  cafe  desk      has no answer")
}
