// Offices that crash and restart, and the people who wait at their doors.
import ./plays { completed, play, play_town }

test "an office that crashes before it reads an offer does the step after its restart" {
  output = play_town(["crash registry before offer down 6"])
  expect output.contains(
    " 1 bakery registry !! crashes before it reads the offer, and is down for 6"
  )
  expect output.contains(
    " 5 bakery !! the offer of slip 1 from desk to registry finds the office down"
  )
  expect output.contains(" 13 bakery registry accepts slip 1") and output.ends_with(completed)
}

test "an office that crashes after doing a step passes the slip on when it restarts" {
  output = play_town(["crash registry after offer down 6"])
  expect output.contains(" 7 registry restarts\n") and output.contains(" 8 bakery fire accepts")
  expect output.contains(" 13 bakery registry has already accepted") and output.ends_with(completed)
}

test "a crash in the middle of unwinding neither skips nor repeats an undo" {
  moment = each("before", "after")
  crash = each("fire {moment} refusal", "fire {moment} offer", "registry {moment} offer")
  output = play_town(["refuse permit", "crash {crash} down 3 since 4 times 2"])
  expect output.contains("crashes")
  expect output.ends_with(" inspect by fire\n cancel by fire\n release by registry")
}

test "a crash cancels the office's timers" {
  output = play_town(["lose offer times 2", "crash desk at 1 down 1"])
  expect output.count("has no answer") == 2
  expect output.contains(" 2 bakery desk has no answer")
    and output.contains(" 6 bakery desk has no")
}

test "a person waits for an office to restart" {
  late = play_town(["crash annex at 0 down 7", "submit cafe to annex at {each(2, 7)} for reserve"])
  expect late.contains(" 7 cafe annex takes in the application")
  gone = play_town(["crash annex at 0 down forever", "submit cafe to annex for reserve"])
  expect gone.contains("cafe: never taken in")
  resumed =
    play_town(["refuse publish times 1", "crash permits at 15 down 10", "resume bakery at 20"])
  expect resumed.contains(" 25 bakery permits is told by a person") and resumed.ends_with(completed)
}

test "a person gets in even if the office goes down again on the tick of its restart" {
  output = play_town([
    "crash fire at 0 down 7",
    "delay offer by 5 to fire",
    "submit cafe to fire at 2 for reserve",
    "crash fire before offer down forever",
  ])
  expect output.contains(" 7 fire restarts\n 7 cafe fire takes in the application\n")
  expect output.contains(" 7 bakery fire !! crashes") and output.contains("cafe: completed")
}

test "a person keeps their place at the door if the outage gets longer" {
  output = play_town([
    "crash annex at 0 down 7",
    "submit cafe to annex at 1 for reserve",
    "crash annex at 2 down 20",
    "submit dairy to annex at 3 for reserve",
  ])
  expect output.contains(" 22 annex restarts\n 22 cafe annex takes in the application\n")
  expect output.count("waits at the door") == 2
}

test "an office is up for all of the tick on which its outage ends" {
  expect play_town(["crash registry at 0 down 1"]).contains(" 1 bakery registry accepts slip 1")
  output = play_town([
    "crash annex at 0 down 7",
    "submit cafe to annex at 7 for inspect",
    "crash annex at 7 down forever",
  ])
  expect output.contains(" 7 annex restarts\n 7 cafe annex takes in the application\n")
  expect not output.contains("waits at the door")
}

test "overlapping outages end with the last of them" {
  output =
    play_town(["crash annex at 1 down 9", "crash annex at 2 down 20", "crash annex at 3 down 1"])
  expect output.count("restarts") == 1 and output.contains(" 22 annex restarts")
  expect not play_town(["crash annex at 2 down forever", "crash annex at {each(1, 3)} down 5"])
    .contains("restarts")
}

test "a crash during an outage says how long the office will really be down" {
  expect play_town(["crash annex at 1 down 20", "crash annex at 3 down 1"])
    .contains(" 3 annex !! crashes, and is down for 18 ticks")
  expect play_town(["crash annex at 1 down forever", "crash annex at 3 down 2"])
    .contains(" 3 annex !! crashes, and is down for good")
}

test "a restarted office repeats one offer a tick" {
  output =
    play_town(["submit cafe to desk for reserve", "lose offer times 2", "crash desk at 1 down 9"])
  expect output.contains(" 10 bakery desk has no answer")
  expect output.contains(" 11 cafe desk has no answer")
}

test "a restart carries on with the offers that the last one didn't reach" {
  output = play_town([
    "submit cafe to desk for reserve",
    "lose offer times 3",
    "crash desk at 1 down 9",
    "crash desk at 11 down 9",
  ])
  expect output.contains(" 10 bakery desk has no answer")
  expect output.contains(" 20 cafe desk has no answer")
  expect output.contains(" 21 bakery desk has no answer")
}

test "an office that crashes after the last undo doesn't do it again" {
  output = play("""
    offices desk registry annex fire permits
    step reserve by registry or annex undo release
    step inspect by fire undo cancel
    step permit by permits irreversible
    submit shop to desk for permit reserve inspect
    refuse reserve by registry
    refuse permit
    crash annex after offer down 6 from fire
    """)
  expect output == """
       0  shop  desk      takes in the application
       0  shop  desk      saves slip 1 [to do: reserve, inspect, permit]
       0  shop  desk      offers slip 1 to registry for reserve
       1  shop  registry  refuses slip 1 for reserve
       2  shop  desk      hears that registry refused slip 1
       2  shop  desk      saves slip 2 [to do: reserve, inspect, permit]
       2  shop  desk      offers slip 2 to annex for reserve
       3  shop  annex     accepts slip 2 and does reserve
       3  shop  annex     saves slip 3 [to do: inspect, permit; way back: release at annex]
       3  shop  annex     offers slip 3 to fire for inspect
       4  shop  desk      hears that annex accepted slip 2, and drops its copy
       4  shop  fire      accepts slip 3 and does inspect
       4  shop  fire      saves slip 4 [to do: permit; way back: cancel at fire, release at annex]
       4  shop  fire      offers slip 4 to permits for permit
       5  shop  annex     hears that fire accepted slip 3, and drops its copy
       5  shop  permits   refuses slip 4 for permit
       6  shop  fire      hears that permits refused slip 4
       6  shop  fire      saves slip 5 [unwinding: cancel at fire, release at annex]
       6  shop  fire      offers slip 5 to itself for cancel
       6  shop  fire      accepts slip 5 and undoes inspect with cancel
       6  shop  fire      saves slip 6 [unwinding: release at annex]
       6  shop  fire      offers slip 6 to annex for release
       7  shop  annex     accepts slip 6 and undoes reserve with release
       7  shop  annex     saves slip 7 [unwound]
       7  shop  annex     !! crashes before it sends anything, and is down for 6 ticks
      10  shop  fire      has no answer, and offers slip 6 to annex again
      11  shop            !! the offer of slip 6 from fire to annex finds the office down
      13        annex     restarts
      18  shop  fire      has no answer, and offers slip 6 to annex again
      19  shop  annex     has already accepted slip 6, and says so again
      20  shop  fire      hears that annex accepted slip 6, and drops its copy

    shop: unwound, since permit was refused
      reserve by annex
      inspect by fire
      cancel by fire
      release by annex

    """
}

test "a restart serves the door first, and a second one carries on with the backlog" {
  output = play("""
    offices desk registry
    step reserve by registry undo release
    submit shop to desk for reserve
    submit cafe to desk for reserve
    submit farm to desk at 4 for reserve
    lose offer until 12
    crash desk at 1 down 9
    crash desk at 3 down 1
    crash desk at 11 down 1
    """)
  expect output == """
       0  shop  desk      takes in the application
       0  shop  desk      saves slip 1 [to do: reserve]
       0  shop  desk      offers slip 1 to registry for reserve
       0  shop            !! the offer of slip 1 from desk to registry is lost
       0  cafe  desk      takes in the application
       0  cafe  desk      saves slip 1 [to do: reserve]
       0  cafe  desk      offers slip 1 to registry for reserve
       0  cafe            !! the offer of slip 1 from desk to registry is lost
       1        desk      !! crashes, and is down for 9 ticks
       3        desk      !! crashes, and is down for 7 ticks
       4  farm  desk      is down, so a person waits at the door
      10        desk      restarts
      10  farm  desk      takes in the application
      10  farm  desk      saves slip 1 [to do: reserve]
      10  farm  desk      offers slip 1 to registry for reserve
      10  farm            !! the offer of slip 1 from desk to registry is lost
      10  shop  desk      has no answer, and offers slip 1 to registry again
      10  shop            !! the offer of slip 1 from desk to registry is lost
      11        desk      !! crashes, and is down for 1 tick
      12        desk      restarts
      12  cafe  desk      has no answer, and offers slip 1 to registry again
      13  cafe  registry  accepts slip 1 and does reserve
      13  cafe  registry  saves slip 2 [completed]
      13  farm  desk      has no answer, and offers slip 1 to registry again
      14  cafe  desk      hears that registry accepted slip 1, and drops its copy
      14  farm  registry  accepts slip 1 and does reserve
      14  farm  registry  saves slip 2 [completed]
      14  shop  desk      has no answer, and offers slip 1 to registry again
      15  farm  desk      hears that registry accepted slip 1, and drops its copy
      15  shop  registry  accepts slip 1 and does reserve
      15  shop  registry  saves slip 2 [completed]
      16  shop  desk      hears that registry accepted slip 1, and drops its copy

    shop: completed
      reserve by registry

    cafe: completed
      reserve by registry

    farm: completed
      reserve by registry

    """
}
