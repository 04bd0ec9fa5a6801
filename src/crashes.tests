// Offices that crash and restart, and the people who wait at their doors.
import ./plays { completed, play_town }

test "an office that crashes before it reads an offer does the step after its restart" {
  output = play_town(["crash registry before offer down 6"])
  expect output.contains(
    " 1 bakery registry !! crashes before it reads the offer, and is down for 6"
  )
  expect output.contains(
    " 5 bakery !! the offer of slip 1 from desk to registry finds the office down"
  )
  expect output.contains(" 13 bakery registry accepts slip 1") and output.ends_with(completed)
}

test "an office that crashes after doing a step passes the slip on when it restarts" {
  output = play_town(["crash registry after offer down 6"])
  expect output.contains(" 7 registry restarts\n") and output.contains(" 8 bakery fire accepts")
  expect output.contains(" 13 bakery registry has already accepted") and output.ends_with(completed)
}

test "a crash in the middle of unwinding neither skips nor repeats an undo" {
  moment = each("before", "after")
  crash = each("fire {moment} refusal", "fire {moment} offer", "registry {moment} offer")
  output = play_town(["refuse permit", "crash {crash} down 3 since 4 times 2"])
  expect output.contains("crashes")
  expect output.ends_with(" inspect by fire\n cancel by fire\n release by registry")
}

test "a crash cancels the office's timers" {
  output = play_town(["lose offer times 2", "crash desk at 1 down 1"])
  expect output.count("has no answer") == 2
  expect output.contains(" 2 bakery desk has no answer")
    and output.contains(" 6 bakery desk has no")
}

test "a person waits for an office to restart" {
  late = play_town(["crash annex at 0 down 7", "submit cafe to annex at {each(2, 7)} for reserve"])
  expect late.contains(" 7 cafe annex takes in the application")
  gone = play_town(["crash annex at 0 down forever", "submit cafe to annex for reserve"])
  expect gone.contains("cafe: never taken in")
  resumed =
    play_town(["refuse publish times 1", "crash permits at 15 down 10", "resume bakery at 20"])
  expect resumed.contains(" 25 bakery permits is told by a person") and resumed.ends_with(completed)
}

test "a person gets in even if the office goes down again on the tick of its restart" {
  output = play_town([
    "crash fire at 0 down 7",
    "delay offer by 5 to fire",
    "submit cafe to fire at 2 for reserve",
    "crash fire before offer down forever",
  ])
  expect output.contains(" 7 fire restarts\n 7 cafe fire takes in the application\n")
  expect output.contains(" 7 bakery fire !! crashes") and output.contains("cafe: completed")
}

test "a person keeps their place at the door if the outage gets longer" {
  output = play_town([
    "crash annex at 0 down 7",
    "submit cafe to annex at 1 for reserve",
    "crash annex at 2 down 20",
    "submit dairy to annex at 3 for reserve",
  ])
  expect output.contains(" 22 annex restarts\n 22 cafe annex takes in the application\n")
  expect output.count("waits at the door") == 2
}

test "an office is up for all of the tick on which its outage ends" {
  expect play_town(["crash registry at 0 down 1"]).contains(" 1 bakery registry accepts slip 1")
  output = play_town([
    "crash annex at 0 down 7",
    "submit cafe to annex at 7 for inspect",
    "crash annex at 7 down forever",
  ])
  expect output.contains(" 7 annex restarts\n 7 cafe annex takes in the application\n")
  expect not output.contains("waits at the door")
}

test "overlapping outages end with the last of them" {
  output =
    play_town(["crash annex at 1 down 9", "crash annex at 2 down 20", "crash annex at 3 down 1"])
  expect output.count("restarts") == 1 and output.contains(" 22 annex restarts")
  expect not play_town(["crash annex at 2 down forever", "crash annex at {each(1, 3)} down 5"])
    .contains("restarts")
}

test "a crash during an outage says how long the office will really be down" {
  expect play_town(["crash annex at 1 down 20", "crash annex at 3 down 1"])
    .contains(" 3 annex !! crashes, and is down for 18 ticks")
  expect play_town(["crash annex at 1 down forever", "crash annex at 3 down 2"])
    .contains(" 3 annex !! crashes, and is down for good")
}

test "a restarted office repeats one offer a tick" {
  output =
    play_town(["submit cafe to desk for reserve", "lose offer times 2", "crash desk at 1 down 9"])
  expect output.contains(" 10 bakery desk has no answer")
  expect output.contains(" 11 cafe desk has no answer")
}

test "a restart carries on with the offers that the last one didn't reach" {
  output = play_town([
    "submit cafe to desk for reserve",
    "lose offer times 3",
    "crash desk at 1 down 9",
    "crash desk at 11 down 9",
  ])
  expect output.contains(" 10 bakery desk has no answer")
  expect output.contains(" 20 cafe desk has no answer")
  expect output.contains(" 21 bakery desk has no answer")
}
