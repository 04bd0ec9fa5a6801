// How offers and their answers move a slip, when they're refused, lost, late or repeated.
import ./plays { completed, play, play_town }

test "a refusal sends the slip to the alternate, which later undoes the step" {
  output = play_town(["refuse reserve by registry", "refuse permit"])
  expect output.contains(" 1 bakery registry refuses slip 1 for reserve\n")
  expect output.contains(" 2 bakery desk offers slip 2 to annex for reserve\n")
  expect output.contains("fire saves slip 5 [unwinding: cancel at fire, release at annex]\n")
  expect output.contains("fire offers slip 5 to itself for cancel\n")
  expect output.contains("annex accepts slip 6 and undoes reserve with release\n")
  expect output.ends_with("""
    bakery: unwound, since permit was refused
     reserve by annex
     inspect by fire
     cancel by fire
     release by annex
    """)
}

test "lost offers are repeated ever more slowly, and never go to the alternate" {
  output = play_town(["lose offer to registry times 6"])
  for tick in [4, 12, 28, 60, 124, 188] {
    expect output.contains(" {tick} bakery desk has no answer, and offers slip 1 to registry again")
  }

  expect output.count("!! the offer of slip 1 from desk to registry is lost") == 6
  expect not output.contains("annex") and output.ends_with(completed)
}

test "the sender keeps its copy if the acceptance is lost, and the step isn't done again" {
  output = play_town(["lose acceptance"])
  expect output.count("is lost") == 1
  expect output.contains(" 5 bakery registry has already accepted slip 1, and says so again")
  expect output.contains(" 6 bakery desk hears that registry accepted slip 1, and drops its copy")
  expect output.ends_with(completed)
}

test "the alternate isn't asked until the refusal is heard" {
  output = play_town(["refuse reserve times 1", "lose refusal"])
  expect output.contains(" 5 bakery registry has already refused slip 1, and says so again")
  expect output.contains(" 6 bakery desk offers slip 2 to annex for reserve")
}

test "a straggling offer is still refused after the office has become willing" {
  output =
    play_town(["refuse reserve times 1", each("delay offer by 30", "duplicate offer after 30")])
  expect output.contains(" 31 bakery registry has already refused slip 1, and says so again")
  expect output.contains(" 32 bakery desk ignores a late answer from registry about slip 1")
  expect output.ends_with(completed.replace("registry", "annex"))
}

test "a straggling offer doesn't redo a step that has been undone" {
  output = play_town(["refuse inspect", "duplicate message after 30 until 20"])
  expect output.ends_with("was refused\n reserve by registry\n release by registry")
}

test "a repeated offer doesn't use up a scripted refusal" {
  output = play_town(["refuse reserve times 2", "duplicate offer after 1"])
  expect output.ends_with("bakery: unwound, since reserve was refused")
}

test "what an office sends to itself takes no time, and only a crash can lose it" {
  cafe = "submit cafe to registry for reserve"
  fault = each("lose offer", "delay offer by 9", "duplicate offer after 9")
  output = play_town([cafe, "{fault} for cafe"])
  expect output.contains(" 0 cafe registry accepts slip 1") and output.ends_with("never struck.")
  expect play_town([cafe, "crash registry at 0 down 7"]).contains(" 7 cafe registry accepts slip 1")
}

test "an offer that's lost six times is refused once, though the refusal arrives twice" {
  output = play("""
    offices desk registry annex
    step reserve by registry or annex undo release
    submit shop to desk for reserve
    lose offer to registry times 6
    delay offer by 1 to registry until 100
    refuse reserve by registry times 1
    duplicate refusal after 9 from registry
    """)
  expect output == """
       0  shop  desk      takes in the application
       0  shop  desk      saves slip 1 [to do: reserve]
       0  shop  desk      offers slip 1 to registry for reserve
       0  shop            !! the offer of slip 1 from desk to registry is lost
       4  shop  desk      has no answer, and offers slip 1 to registry again
       4  shop            !! the offer of slip 1 from desk to registry is lost
      12  shop  desk      has no answer, and offers slip 1 to registry again
      12  shop            !! the offer of slip 1 from desk to registry is lost
      28  shop  desk      has no answer, and offers slip 1 to registry again
      28  shop            !! the offer of slip 1 from desk to registry is lost
      60  shop  desk      has no answer, and offers slip 1 to registry again
      60  shop            !! the offer of slip 1 from desk to registry is lost
     124  shop  desk      has no answer, and offers slip 1 to registry again
     124  shop            !! the offer of slip 1 from desk to registry is lost
     188  shop  desk      has no answer, and offers slip 1 to registry again
     189  shop  registry  refuses slip 1 for reserve
     189  shop            !! the refusal of slip 1 from registry to desk will arrive twice, 9 ticks apart
     190  shop  desk      hears that registry refused slip 1
     190  shop  desk      saves slip 2 [to do: reserve]
     190  shop  desk      offers slip 2 to annex for reserve
     191  shop  annex     accepts slip 2 and does reserve
     191  shop  annex     saves slip 3 [completed]
     192  shop  desk      hears that annex accepted slip 2, and drops its copy
     199  shop  desk      ignores a late answer from registry about slip 1

    shop: completed
      reserve by annex

    The fault on line 5 never struck.

    """
}
