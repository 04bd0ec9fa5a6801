// When a withdrawal is taken in, what it stops, and what the summary says of it.
import ./plays { completed, play, play_town }

test "a withdrawal does nothing before the application is taken in, or a second time" {
  withdrawals = [8, 9, 10].map(tick => "withdraw cafe at {tick}").join("\n")
  output = play_town(["submit cafe to annex at 9 for reserve", withdrawals])
  expect output.contains(" 8 cafe (a person finds nothing to withdraw)\n")
  expect output.contains(" 9 cafe annex takes in the withdrawal\n")
  expect output.contains(" 10 cafe (a person finds nothing to withdraw)\n")
}

test "an applicant waits at the door to withdraw, in turn with the others" {
  closed = "crash annex at 0 down 7\nsubmit cafe to annex at 2 for reserve"
  behind = play_town([closed, "withdraw cafe at 3"])
  expect behind.contains(" 3 cafe annex is down, so a person waits at the door\n")
  expect behind.contains(" 7 cafe annex takes in the withdrawal\n")
  ahead = play_town([closed, "withdraw cafe at 1"])
  expect ahead.contains(" 7 annex restarts\n 7 cafe (a person finds nothing to withdraw)\n")
}

test "an office that knows refuses a step, and uses up no scripted refusal" {
  output = play_town([
    "withdraw bakery at 0",
    "refuse permit",
    "lose notice to registry",
    "lose notice to fire",
  ])
  expect output.contains(" 3 bakery permits refuses slip 3 for permit, since it's withdrawn\n")
  expect output.ends_with("""
    bakery: withdrawn
     reserve by registry
     inspect by fire
     cancel by fire
     release by registry

    The fault on line 8 never struck.
    """)
}

test "an offer that brings the news uses up no scripted refusal either" {
  output = play_town(["withdraw bakery at 0", "refuse reserve", "lose message until 1"])
  expect output.contains(" 5 bakery registry refuses slip 1 for reserve, since it's withdrawn\n")
  expect output.ends_with("bakery: withdrawn\n\nThe fault on line 8 never struck.")
}

test "a holder that knows tries no alternate, whatever the reason for the refusal" {
  output = play_town(["withdraw bakery at 0", "refuse reserve by registry"])
  expect output.contains(" 1 bakery registry refuses slip 1 for reserve\n")
  expect output.contains(" 2 bakery desk saves slip 2 [withdrawn]\n")
}

test "a slip that had already turned back still ends as unwound" {
  output = play_town([
    "refuse inspect",
    "refuse release times 1",
    "withdraw bakery at 10",
    "resume bakery at 20",
  ])
  expect output.ends_with("since inspect was refused\n reserve by registry\n release by registry")
}

test "after the permit, a withdrawn application still waits for a person and goes on" {
  lines: List<Str> = ["refuse publish times 1", "withdraw bakery at 10"]
  too_late = "\n\nThe withdrawal of bakery came too late."
  expect play_town(lines).contains("bakery: waiting for a person")
    and play_town(lines).ends_with(too_late)
  expect play_town(lines + ["resume bakery at 20"]).ends_with(completed + too_late)
}

test "late withdrawals are the first remarks, in the order of the submit lines" {
  output = play_town([
    "submit dairy to desk at 9 for reserve",
    "submit cafe to desk for reserve",
    "withdraw bakery at 60",
    "withdraw cafe at 40",
    "withdraw dairy at 50",
    "crash annex at 0 down forever",
    "lose refusal",
  ])
  expect output.ends_with("""

    The withdrawal of bakery came too late.
    The withdrawal of dairy came too late.
    The withdrawal of cafe came too late.
    The office annex is down for good.
    The fault on line 13 never struck.
    """)
}

test "a withdrawal that was never taken in isn't called late" {
  output = play_town(["crash desk at 10 down forever", "withdraw bakery at 20"])
  expect output.ends_with("""
    {completed}

    The withdrawal of bakery was never taken in.
    The office desk is down for good.
    """)
}

test "a withdrawal overtakes the slip, and stops the permit" {
  output = play("""
    offices desk permits fire registry annex tax
    step reserve-name by registry undo release-name
    step book-inspection by fire undo cancel-inspection
    step issue-permit by permits or annex irreversible
    submit bakery to desk for reserve-name book-inspection issue-permit
    refuse issue-permit times 1
    withdraw bakery at 2
    """)
  expect output == """
       0  bakery  desk      takes in the application
       0  bakery  desk      saves slip 1 [to do: reserve-name, book-inspection, issue-permit]
       0  bakery  desk      offers slip 1 to registry for reserve-name
       1  bakery  registry  accepts slip 1 and does reserve-name
       1  bakery  registry  saves slip 2 [to do: book-inspection, issue-permit; way back: release-name at registry]
       1  bakery  registry  offers slip 2 to fire for book-inspection
       2  bakery  desk      takes in the withdrawal
       2  bakery  desk      sends a notice to permits
       2  bakery  desk      sends a notice to fire
       2  bakery  desk      sends a notice to registry
       2  bakery  desk      sends a notice to annex
       2  bakery  desk      hears that registry accepted slip 1, and drops its copy
       2  bakery  fire      accepts slip 2 and does book-inspection
       2  bakery  fire      saves slip 3 [to do: issue-permit; way back: cancel-inspection at fire, release-name at registry]
       2  bakery  fire      offers slip 3 to permits for issue-permit
       3  bakery  permits   learns of the withdrawal from desk
       3  bakery  permits   answers the notice from desk
       3  bakery  fire      learns of the withdrawal from desk
       3  bakery  fire      answers the notice from desk
       3  bakery  registry  learns of the withdrawal from desk
       3  bakery  registry  answers the notice from desk
       3  bakery  annex     learns of the withdrawal from desk
       3  bakery  annex     answers the notice from desk
       3  bakery  registry  hears that fire accepted slip 2, and drops its copy
       3  bakery  permits   refuses slip 3 for issue-permit, since it's withdrawn
       4  bakery  desk      hears that permits has the notice
       4  bakery  desk      hears that fire has the notice
       4  bakery  desk      hears that registry has the notice
       4  bakery  desk      hears that annex has the notice
       4  bakery  fire      hears that permits refused slip 3
       4  bakery  fire      saves slip 4 [unwinding: cancel-inspection at fire, release-name at registry]
       4  bakery  fire      offers slip 4 to itself for cancel-inspection
       4  bakery  fire      accepts slip 4 and undoes book-inspection with cancel-inspection
       4  bakery  fire      saves slip 5 [unwinding: release-name at registry]
       4  bakery  fire      offers slip 5 to registry for release-name
       5  bakery  registry  accepts slip 5 and undoes reserve-name with release-name
       5  bakery  registry  saves slip 6 [withdrawn]
       6  bakery  fire      hears that registry accepted slip 5, and drops its copy

    bakery: withdrawn
      reserve-name by registry
      book-inspection by fire
      cancel-inspection by fire
      release-name by registry

    The fault on line 6 never struck.

    """
}

test "a withdrawal comes too late for the permit, and can be made only once" {
  output = play("""
    offices desk permits gazette annex
    step issue-permit by permits irreversible
    step publish-notice by gazette or annex irreversible
    submit bakery to desk at 1 for issue-permit publish-notice
    refuse publish-notice by gazette
    withdraw bakery at 0
    withdraw bakery at 2
    withdraw bakery at 20
    lose notice slip 1
    """)
  expect output == """
       0  bakery           (a person finds nothing to withdraw)
       1  bakery  desk     takes in the application
       1  bakery  desk     saves slip 1 [to do: issue-permit, publish-notice]
       1  bakery  desk     offers slip 1 to permits for issue-permit
       2  bakery  desk     takes in the withdrawal
       2  bakery  desk     sends a notice to permits
       2  bakery  desk     sends a notice to gazette
       2  bakery  desk     sends a notice to annex
       2  bakery  permits  accepts slip 1 and does issue-permit
       2  bakery  permits  saves slip 2 [to do: publish-notice; no way back]
       2  bakery  permits  offers slip 2 to gazette for publish-notice
       3  bakery  permits  learns of the withdrawal from desk
       3  bakery  permits  answers the notice from desk
       3  bakery  gazette  learns of the withdrawal from desk
       3  bakery  gazette  answers the notice from desk
       3  bakery  annex    learns of the withdrawal from desk
       3  bakery  annex    answers the notice from desk
       3  bakery  desk     hears that permits accepted slip 1, and drops its copy
       3  bakery  gazette  refuses slip 2 for publish-notice
       4  bakery  desk     hears that permits has the notice
       4  bakery  desk     hears that gazette has the notice
       4  bakery  desk     hears that annex has the notice
       4  bakery  permits  hears that gazette refused slip 2
       4  bakery  permits  saves slip 3 [to do: publish-notice; no way back]
       4  bakery  permits  offers slip 3 to annex for publish-notice
       5  bakery  annex    accepts slip 3 and does publish-notice
       5  bakery  annex    saves slip 4 [completed]
       6  bakery  permits  hears that annex accepted slip 3, and drops its copy
      20  bakery           (a person finds nothing to withdraw)

    bakery: completed
      issue-permit by permits
      publish-notice by annex

    The withdrawal of bakery came too late.
    The fault on line 9 never struck.

    """
}

test "a withdrawn slip waits for a person if an undo is refused" {
  output = play("""
    offices desk registry permits
    step reserve-name by registry undo release-name
    step issue-permit by permits irreversible
    submit bakery to desk for reserve-name issue-permit
    delay offer by 30 to permits until 25
    crash desk at 3 down 4
    withdraw bakery at 4
    refuse release-name times 1
    resume bakery at 70
    """)
  expect output == """
       0  bakery  desk      takes in the application
       0  bakery  desk      saves slip 1 [to do: reserve-name, issue-permit]
       0  bakery  desk      offers slip 1 to registry for reserve-name
       1  bakery  registry  accepts slip 1 and does reserve-name
       1  bakery  registry  saves slip 2 [to do: issue-permit; way back: release-name at registry]
       1  bakery  registry  offers slip 2 to permits for issue-permit
       1  bakery            !! the offer of slip 2 from registry to permits is delayed by 30 ticks
       2  bakery  desk      hears that registry accepted slip 1, and drops its copy
       3          desk      !! crashes, and is down for 4 ticks
       4  bakery  desk      is down, so a person waits at the door
       5  bakery  registry  has no answer, and offers slip 2 to permits again
       5  bakery            !! the offer of slip 2 from registry to permits is delayed by 30 ticks
       7          desk      restarts
       7  bakery  desk      takes in the withdrawal
       7  bakery  desk      sends a notice to registry
       7  bakery  desk      sends a notice to permits
       8  bakery  registry  learns of the withdrawal from desk
       8  bakery  registry  answers the notice from desk
       8  bakery  permits   learns of the withdrawal from desk
       8  bakery  permits   answers the notice from desk
       9  bakery  desk      hears that registry has the notice
       9  bakery  desk      hears that permits has the notice
      13  bakery  registry  has no answer, and offers slip 2 to permits again
      13  bakery            !! the offer of slip 2 from registry to permits is delayed by 30 ticks
      29  bakery  registry  has no answer, and offers slip 2 to permits again
      30  bakery  permits   refuses slip 2 for issue-permit, since it's withdrawn
      31  bakery  registry  hears that permits refused slip 2
      31  bakery  registry  saves slip 3 [unwinding: release-name at registry]
      31  bakery  registry  offers slip 3 to itself for release-name
      31  bakery  registry  refuses slip 3 for release-name
      31  bakery  registry  hears that registry refused slip 3
      31  bakery  registry  saves slip 4 [waiting for a person; unwinding: release-name at registry]
      32  bakery  permits   has already refused slip 2, and says so again
      33  bakery  registry  ignores a late answer from permits about slip 2
      36  bakery  permits   has already refused slip 2, and says so again
      37  bakery  registry  ignores a late answer from permits about slip 2
      44  bakery  permits   has already refused slip 2, and says so again
      45  bakery  registry  ignores a late answer from permits about slip 2
      70  bakery  registry  is told by a person to try again
      70  bakery  registry  saves slip 5 [unwinding: release-name at registry]
      70  bakery  registry  offers slip 5 to itself for release-name
      70  bakery  registry  accepts slip 5 and undoes reserve-name with release-name
      70  bakery  registry  saves slip 6 [withdrawn]

    bakery: withdrawn
      reserve-name by registry
      release-name by registry

    """
}

test "the summary says once that a withdrawal at a closed office was never taken in" {
  output = play("""
    offices desk registry permits
    step reserve by registry undo release
    step permit by permits irreversible
    submit shop to desk for reserve permit
    crash permits at 0 down 10
    crash desk at 3 down forever
    withdraw shop at 4
    withdraw shop at 5
    """)
  expect output == """
       0  shop  desk      takes in the application
       0  shop  desk      saves slip 1 [to do: reserve, permit]
       0  shop  desk      offers slip 1 to registry for reserve
       0        permits   !! crashes, and is down for 10 ticks
       1  shop  registry  accepts slip 1 and does reserve
       1  shop  registry  saves slip 2 [to do: permit; way back: release at registry]
       1  shop  registry  offers slip 2 to permits for permit
       2  shop  desk      hears that registry accepted slip 1, and drops its copy
       2  shop            !! the offer of slip 2 from registry to permits finds the office down
       3        desk      !! crashes, and is down for good
       4  shop  desk      is down, so a person waits at the door
       5  shop  desk      is down, so a person waits at the door
       5  shop  registry  has no answer, and offers slip 2 to permits again
       6  shop            !! the offer of slip 2 from registry to permits finds the office down
      10        permits   restarts
      13  shop  registry  has no answer, and offers slip 2 to permits again
      14  shop  permits   accepts slip 2 and does permit
      14  shop  permits   saves slip 3 [completed]
      15  shop  registry  hears that permits accepted slip 2, and drops its copy

    shop: completed
      reserve by registry
      permit by permits

    The withdrawal of shop was never taken in.
    The office desk is down for good.

    """
}

test "withdrawals that were never taken in are listed after late ones, and before other remarks" {
  output = play("""
    offices desk registry annex
    step reserve by registry undo release
    submit shop to desk at 5 for reserve
    submit bakery to desk at 5 for reserve
    submit kiosk to annex at 5 for reserve
    submit garage to annex at 5 for reserve
    crash annex at 0 down forever
    withdraw kiosk at 6
    withdraw shop at 1
    withdraw bakery at 1
    withdraw bakery at 20
    lose refusal
    """)
  expect output == """
       0          annex     !! crashes, and is down for good
       1  shop              (a person finds nothing to withdraw)
       1  bakery            (a person finds nothing to withdraw)
       5  shop    desk      takes in the application
       5  shop    desk      saves slip 1 [to do: reserve]
       5  shop    desk      offers slip 1 to registry for reserve
       5  bakery  desk      takes in the application
       5  bakery  desk      saves slip 1 [to do: reserve]
       5  bakery  desk      offers slip 1 to registry for reserve
       5  kiosk   annex     is down, so a person waits at the door
       5  garage  annex     is down, so a person waits at the door
       6  kiosk   annex     is down, so a person waits at the door
       6  shop    registry  accepts slip 1 and does reserve
       6  shop    registry  saves slip 2 [completed]
       6  bakery  registry  accepts slip 1 and does reserve
       6  bakery  registry  saves slip 2 [completed]
       7  shop    desk      hears that registry accepted slip 1, and drops its copy
       7  bakery  desk      hears that registry accepted slip 1, and drops its copy
      20  bakery  desk      takes in the withdrawal
      20  bakery  desk      sends a notice to registry
      21  bakery  registry  learns of the withdrawal from desk
      21  bakery  registry  answers the notice from desk
      22  bakery  desk      hears that registry has the notice

    shop: completed
      reserve by registry

    bakery: completed
      reserve by registry

    kiosk: never taken in

    garage: never taken in

    The withdrawal of bakery came too late.
    The withdrawal of shop was never taken in.
    The withdrawal of kiosk was never taken in.
    The office annex is down for good.
    The fault on line 12 never struck.

    """
}
