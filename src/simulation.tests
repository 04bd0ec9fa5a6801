import random
import ./closures { draw_closure }
import ./plays { completed, play, play_town, strikes }
import ./script { parse }

test "a refusal sends the slip to the alternate, which later undoes the step" {
  output = play_town(["refuse reserve by registry", "refuse permit"])
  expect output.contains(" 1 bakery registry refuses slip 1 for reserve\n")
  expect output.contains(" 2 bakery desk offers slip 2 to annex for reserve\n")
  expect output.contains("fire saves slip 5 [unwinding: cancel at fire, release at annex]\n")
  expect output.contains("fire offers slip 5 to itself for cancel\n")
  expect output.contains("annex accepts slip 6 and undoes reserve with release\n")
  expect output.ends_with("""
    bakery: unwound, since permit was refused
     reserve by annex
     inspect by fire
     cancel by fire
     release by annex
    """)
}

// The registry offers slip 2 to the fire office, where it arrives at tick 2.
fn strikes_inspection(filter: Str) -> Bool {
  output = play_town(["submit cafe to desk for reserve", "refuse inspect {filter}"])
  has_struck = output.contains("fire refuses")
  expect has_struck != output.ends_with("The fault on line 8 never struck.")
  has_struck
}

test strikes_inspection {
  "by fire from registry for bakery slip 2 since 2 until 3" => true
  "from desk" => false
  "for cafe"  => false
  "slip 1"    => false
  "since 3"   => false
  "until 2"   => false
}

test "lost offers are repeated ever more slowly, and never go to the alternate" {
  output = play_town(["lose offer to registry times 6"])
  for tick in [4, 12, 28, 60, 124, 188] {
    expect output.contains(" {tick} bakery desk has no answer, and offers slip 1 to registry again")
  }

  expect output.count("!! the offer of slip 1 from desk to registry is lost") == 6
  expect not output.contains("annex") and output.ends_with(completed)
}

test "the sender keeps its copy if the acceptance is lost, and the step isn't done again" {
  output = play_town(["lose acceptance"])
  expect output.count("is lost") == 1
  expect output.contains(" 5 bakery registry has already accepted slip 1, and says so again")
  expect output.contains(" 6 bakery desk hears that registry accepted slip 1, and drops its copy")
  expect output.ends_with(completed)
}

test "the alternate isn't asked until the refusal is heard" {
  output = play_town(["refuse reserve times 1", "lose refusal"])
  expect output.contains(" 5 bakery registry has already refused slip 1, and says so again")
  expect output.contains(" 6 bakery desk offers slip 2 to annex for reserve")
}

test "a straggling offer is still refused after the office has become willing" {
  output =
    play_town(["refuse reserve times 1", each("delay offer by 30", "duplicate offer after 30")])
  expect output.contains(" 31 bakery registry has already refused slip 1, and says so again")
  expect output.contains(" 32 bakery desk ignores a late answer from registry about slip 1")
  expect output.ends_with(completed.replace("registry", "annex"))
}

test "a straggling offer doesn't redo a step that has been undone" {
  output = play_town(["refuse inspect", "duplicate message after 30 until 20"])
  expect output.ends_with("was refused\n reserve by registry\n release by registry")
}

test "a repeated offer doesn't use up a scripted refusal" {
  output = play_town(["refuse reserve times 2", "duplicate offer after 1"])
  expect output.ends_with("bakery: unwound, since reserve was refused")
}

test "an office that crashes before it reads an offer does the step after its restart" {
  output = play_town(["crash registry before offer down 6"])
  expect output.contains(
    " 1 bakery registry !! crashes before it reads the offer, and is down for 6"
  )
  expect output.contains(
    " 5 bakery !! the offer of slip 1 from desk to registry finds the office down"
  )
  expect output.contains(" 13 bakery registry accepts slip 1") and output.ends_with(completed)
}

test "an office that crashes after doing a step passes the slip on when it restarts" {
  output = play_town(["crash registry after offer down 6"])
  expect output.contains(" 7 registry restarts\n") and output.contains(" 8 bakery fire accepts")
  expect output.contains(" 13 bakery registry has already accepted") and output.ends_with(completed)
}

test "a crash in the middle of unwinding neither skips nor repeats an undo" {
  moment = each("before", "after")
  crash = each("fire {moment} refusal", "fire {moment} offer", "registry {moment} offer")
  output = play_town(["refuse permit", "crash {crash} down 3 since 4 times 2"])
  expect output.contains("crashes")
  expect output.ends_with(" inspect by fire\n cancel by fire\n release by registry")
}

test "a crash cancels the office's timers" {
  output = play_town(["lose offer times 2", "crash desk at 1 down 1"])
  expect output.count("has no answer") == 2
  expect output.contains(" 2 bakery desk has no answer")
    and output.contains(" 6 bakery desk has no")
}

test "a person waits for an office to restart" {
  late = play_town(["crash annex at 0 down 7", "submit cafe to annex at {each(2, 7)} for reserve"])
  expect late.contains(" 7 cafe annex takes in the application")
  gone = play_town(["crash annex at 0 down forever", "submit cafe to annex for reserve"])
  expect gone.contains("cafe: never taken in")
  resumed =
    play_town(["refuse publish times 1", "crash permits at 15 down 10", "resume bakery at 20"])
  expect resumed.contains(" 25 bakery permits is told by a person") and resumed.ends_with(completed)
}

test "a person gets in even if the office goes down again on the tick of its restart" {
  output = play_town([
    "crash fire at 0 down 7",
    "delay offer by 5 to fire",
    "submit cafe to fire at 2 for reserve",
    "crash fire before offer down forever",
  ])
  expect output.contains(" 7 fire restarts\n 7 cafe fire takes in the application\n")
  expect output.contains(" 7 bakery fire !! crashes") and output.contains("cafe: completed")
}

test "a person keeps their place at the door if the outage gets longer" {
  output = play_town([
    "crash annex at 0 down 7",
    "submit cafe to annex at 1 for reserve",
    "crash annex at 2 down 20",
    "submit dairy to annex at 3 for reserve",
  ])
  expect output.contains(" 22 annex restarts\n 22 cafe annex takes in the application\n")
  expect output.count("waits at the door") == 2
}

test "an office is up for all of the tick on which its outage ends" {
  expect play_town(["crash registry at 0 down 1"]).contains(" 1 bakery registry accepts slip 1")
  output = play_town([
    "crash annex at 0 down 7",
    "submit cafe to annex at 7 for inspect",
    "crash annex at 7 down forever",
  ])
  expect output.contains(" 7 annex restarts\n 7 cafe annex takes in the application\n")
  expect not output.contains("waits at the door")
}

test "overlapping outages end with the last of them" {
  output =
    play_town(["crash annex at 1 down 9", "crash annex at 2 down 20", "crash annex at 3 down 1"])
  expect output.count("restarts") == 1 and output.contains(" 22 annex restarts")
  expect not play_town(["crash annex at 2 down forever", "crash annex at {each(1, 3)} down 5"])
    .contains("restarts")
}

test "a crash during an outage says how long the office will really be down" {
  expect play_town(["crash annex at 1 down 20", "crash annex at 3 down 1"])
    .contains(" 3 annex !! crashes, and is down for 18 ticks")
  expect play_town(["crash annex at 1 down forever", "crash annex at 3 down 2"])
    .contains(" 3 annex !! crashes, and is down for good")
}

test "a restarted office repeats one offer a tick" {
  output =
    play_town(["submit cafe to desk for reserve", "lose offer times 2", "crash desk at 1 down 9"])
  expect output.contains(" 10 bakery desk has no answer")
  expect output.contains(" 11 cafe desk has no answer")
}

test "a restart carries on with the offers that the last one didn't reach" {
  output = play_town([
    "submit cafe to desk for reserve",
    "lose offer times 3",
    "crash desk at 1 down 9",
    "crash desk at 11 down 9",
  ])
  expect output.contains(" 10 bakery desk has no answer")
  expect output.contains(" 20 cafe desk has no answer")
  expect output.contains(" 21 bakery desk has no answer")
}

test "what an office sends to itself takes no time, and only a crash can lose it" {
  cafe = "submit cafe to registry for reserve"
  fault = each("lose offer", "delay offer by 9", "duplicate offer after 9")
  output = play_town([cafe, "{fault} for cafe"])
  expect output.contains(" 0 cafe registry accepts slip 1") and output.ends_with("never struck.")
  expect play_town([cafe, "crash registry at 0 down 7"]).contains(" 7 cafe registry accepts slip 1")
}

test "script lines for a tick happen in order, and before its messages arrive" {
  crash = "crash registry at 1 down 9"
  cafe = "submit cafe to registry at 1 for inspect"
  expect play_town([cafe, crash]).contains(" 1 cafe registry takes in")
  expect play_town([crash, cafe]).contains(" 10 cafe registry takes in")
  expect play_town([crash])
    .contains(" 1 bakery !! the offer of slip 1 from desk to registry finds the")
}

test strikes {
  "lose offer from desk until 1"               => true
  "lose offer from desk since 1"               => false
  "delay offer by 2 from desk until 1"         => true
  "delay offer by 2 from desk since 1"         => false
  "duplicate offer after 2 from desk until 1"  => true
  "duplicate offer after 2 from desk since 1"  => false
  "crash registry before offer down 2 until 1" => false
  "crash registry before offer down 2 since 1" => true
  "crash registry after offer down 2 until 1"  => false
  "crash registry after offer down 2 since 1"  => true
}

test "a fault strikes only its own kind of message" {
  fault = each(
    "lose KIND",
    "delay KIND by 2",
    "duplicate KIND after 2",
    "crash registry before KIND down 2",
    "crash registry after KIND down 2",
  )
  kind = each("offer", "acceptance", "refusal", "message")
  expect strikes(fault.replace("KIND", kind)) == (kind != "refusal")
}

test "a fault with an end strikes every time until then" {
  expect play_town(["lose offer until 13"]).count("is lost") == 3
  expect play_town(["lose offer until 13 times 2"]).count("is lost") == 2
}

test "only the first fault that fits strikes, and the summary names each that never did" {
  output =
    play_town(["delay offer by 2 until 1", "lose offer until 1", "duplicate offer after 2 until 1"])
  expect output.contains(" 3 bakery registry accepts slip 1")
  expect output.ends_with(
    "\n\nThe fault on line 8 never struck.\nThe fault on line 9 never struck."
  )
}

test "each save shows what's left to do, or to undo" {
  output = play_town(["refuse permit", "refuse release times 1", "resume bakery at 20"])
  expect output.lines().filter_map(line => line.cut_text(" saves slip ").1) == [
    "1 [to do: reserve, inspect, permit, publish]",
    "2 [to do: inspect, permit, publish; way back: release at registry]",
    "3 [to do: permit, publish; way back: cancel at fire, release at registry]",
    "4 [unwinding: cancel at fire, release at registry]",
    "5 [unwinding: release at registry]",
    "6 [waiting for a person; unwinding: release at registry]",
    "7 [unwinding: release at registry]",
    "8 [unwound]",
  ]
}

// A job either prints a line, or is one of the few that a printed event leaves behind, such as a
// timer for an offer that has since been answered.
test "the work of a run is in proportion to its trace" (seed: u32) {
  var rng = random.new(seed), jobs = 0, lines = 0
  var simulation = Simulation(parse(draw_closure(edit rng, 600)), seed)
  while simulation.agenda.next() is some(job) {
    simulation.perform(job)
    jobs += 1
    lines += simulation.unprinted.count("\n")
    simulation.unprinted.clear()
  }

  expect jobs <= 2 * lines
}

// Plays every turn of every backlog, each as a job that adds the next. It has no beats, no muting
// and no entry in `backlogs`, so nothing sleeps.
fn play_every_turn(script: Script, seed: Int) -> Text {
  var simulation = Simulation(script, seed), turns_left = Map<Text, Int>()
  while simulation.agenda.next() is some(job) {
    match job {
      :restart(office) => if simulation.outages.end_if_due(office, simulation.agenda.now) {
        simulation.note("", office, "restarts")
        turns_left[office] = simulation.network.offices[office].outbox.size()
        crash_count = simulation.outages.crash_count(office)
        simulation.agenda.add(0, :alarm(Alarm { office, crash_count }))
        for errand in simulation.at_door.swap_remove(office) else [] { simulation.follow(errand) }
      }
      :alarm(Alarm { office, crash_count }) => while crash_count
            == simulation.outages.crash_count(office)
          and turns_left[office] > 0 {
        turns_left[office] -= 1
        request = simulation.network.take_turn(office) else continue
        simulation.repeat(office, request, first_wait)
        simulation.agenda.add(1, job)
        break
      }
      else => simulation.perform(job)
    }
  }

  simulation.unprinted + simulation.summary(script)
}

test "sleeping through turns changes nothing that's printed" (seed: u32) {
  var rng = random.new(seed)
  text = draw_closure(edit rng, each(15, 60))
  expect play(text, seed) == play_every_turn(parse(text), seed)
}
