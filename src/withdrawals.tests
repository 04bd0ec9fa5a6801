// Whole traces of withdrawals, as the owner gave them.
import ./plays { play }

test "a withdrawal overtakes the slip, and stops the permit" {
  output = play("""
    offices desk permits fire registry annex tax
    step reserve-name by registry undo release-name
    step book-inspection by fire undo cancel-inspection
    step issue-permit by permits or annex irreversible
    submit bakery to desk for reserve-name book-inspection issue-permit
    refuse issue-permit times 1
    withdraw bakery at 2
    """)
  expect output == """
       0  bakery  desk      takes in the application
       0  bakery  desk      saves slip 1 [to do: reserve-name, book-inspection, issue-permit]
       0  bakery  desk      offers slip 1 to registry for reserve-name
       1  bakery  registry  accepts slip 1 and does reserve-name
       1  bakery  registry  saves slip 2 [to do: book-inspection, issue-permit; way back: release-name at registry]
       1  bakery  registry  offers slip 2 to fire for book-inspection
       2  bakery  desk      takes in the withdrawal
       2  bakery  desk      sends a notice to permits
       2  bakery  desk      sends a notice to fire
       2  bakery  desk      sends a notice to registry
       2  bakery  desk      sends a notice to annex
       2  bakery  desk      hears that registry accepted slip 1, and drops its copy
       2  bakery  fire      accepts slip 2 and does book-inspection
       2  bakery  fire      saves slip 3 [to do: issue-permit; way back: cancel-inspection at fire, release-name at registry]
       2  bakery  fire      offers slip 3 to permits for issue-permit
       3  bakery  permits   learns of the withdrawal from desk
       3  bakery  permits   answers the notice from desk
       3  bakery  fire      learns of the withdrawal from desk
       3  bakery  fire      answers the notice from desk
       3  bakery  registry  learns of the withdrawal from desk
       3  bakery  registry  answers the notice from desk
       3  bakery  annex     learns of the withdrawal from desk
       3  bakery  annex     answers the notice from desk
       3  bakery  registry  hears that fire accepted slip 2, and drops its copy
       3  bakery  permits   refuses slip 3 for issue-permit, since it's withdrawn
       4  bakery  desk      hears that permits has the notice
       4  bakery  desk      hears that fire has the notice
       4  bakery  desk      hears that registry has the notice
       4  bakery  desk      hears that annex has the notice
       4  bakery  fire      hears that permits refused slip 3
       4  bakery  fire      saves slip 4 [unwinding: cancel-inspection at fire, release-name at registry]
       4  bakery  fire      offers slip 4 to itself for cancel-inspection
       4  bakery  fire      accepts slip 4 and undoes book-inspection with cancel-inspection
       4  bakery  fire      saves slip 5 [unwinding: release-name at registry]
       4  bakery  fire      offers slip 5 to registry for release-name
       5  bakery  registry  accepts slip 5 and undoes reserve-name with release-name
       5  bakery  registry  saves slip 6 [withdrawn]
       6  bakery  fire      hears that registry accepted slip 5, and drops its copy

    bakery: withdrawn
      reserve-name by registry
      book-inspection by fire
      cancel-inspection by fire
      release-name by registry

    The fault on line 6 never struck.

    """
}

test "a withdrawal comes too late for the permit, and can be made only once" {
  output = play("""
    offices desk permits gazette annex
    step issue-permit by permits irreversible
    step publish-notice by gazette or annex irreversible
    submit bakery to desk at 1 for issue-permit publish-notice
    refuse publish-notice by gazette
    withdraw bakery at 0
    withdraw bakery at 2
    withdraw bakery at 20
    lose notice slip 1
    """)
  expect output == """
       0  bakery           (a person finds nothing to withdraw)
       1  bakery  desk     takes in the application
       1  bakery  desk     saves slip 1 [to do: issue-permit, publish-notice]
       1  bakery  desk     offers slip 1 to permits for issue-permit
       2  bakery  desk     takes in the withdrawal
       2  bakery  desk     sends a notice to permits
       2  bakery  desk     sends a notice to gazette
       2  bakery  desk     sends a notice to annex
       2  bakery  permits  accepts slip 1 and does issue-permit
       2  bakery  permits  saves slip 2 [to do: publish-notice; no way back]
       2  bakery  permits  offers slip 2 to gazette for publish-notice
       3  bakery  permits  learns of the withdrawal from desk
       3  bakery  permits  answers the notice from desk
       3  bakery  gazette  learns of the withdrawal from desk
       3  bakery  gazette  answers the notice from desk
       3  bakery  annex    learns of the withdrawal from desk
       3  bakery  annex    answers the notice from desk
       3  bakery  desk     hears that permits accepted slip 1, and drops its copy
       3  bakery  gazette  refuses slip 2 for publish-notice
       4  bakery  desk     hears that permits has the notice
       4  bakery  desk     hears that gazette has the notice
       4  bakery  desk     hears that annex has the notice
       4  bakery  permits  hears that gazette refused slip 2
       4  bakery  permits  saves slip 3 [to do: publish-notice; no way back]
       4  bakery  permits  offers slip 3 to annex for publish-notice
       5  bakery  annex    accepts slip 3 and does publish-notice
       5  bakery  annex    saves slip 4 [completed]
       6  bakery  permits  hears that annex accepted slip 3, and drops its copy
      20  bakery           (a person finds nothing to withdraw)

    bakery: completed
      issue-permit by permits
      publish-notice by annex

    The withdrawal of bakery came too late.
    The fault on line 9 never struck.

    """
}

test "a repeated offer brings the news to an office that missed its notice" {
  output = play("""
    offices desk registry permits
    step reserve-name by registry undo release-name
    step issue-permit by permits irreversible
    submit bakery to desk for reserve-name issue-permit
    crash permits at 0 down 14
    withdraw bakery at 7
    """)
  expect output == """
       0  bakery  desk      takes in the application
       0  bakery  desk      saves slip 1 [to do: reserve-name, issue-permit]
       0  bakery  desk      offers slip 1 to registry for reserve-name
       0          permits   !! crashes, and is down for 14 ticks
       1  bakery  registry  accepts slip 1 and does reserve-name
       1  bakery  registry  saves slip 2 [to do: issue-permit; way back: release-name at registry]
       1  bakery  registry  offers slip 2 to permits for issue-permit
       2  bakery  desk      hears that registry accepted slip 1, and drops its copy
       2  bakery            !! the offer of slip 2 from registry to permits finds the office down
       5  bakery  registry  has no answer, and offers slip 2 to permits again
       6  bakery            !! the offer of slip 2 from registry to permits finds the office down
       7  bakery  desk      takes in the withdrawal
       7  bakery  desk      sends a notice to registry
       7  bakery  desk      sends a notice to permits
       8  bakery  registry  learns of the withdrawal from desk
       8  bakery  registry  answers the notice from desk
       8  bakery            !! the notice from desk to permits finds the office down
       9  bakery  desk      hears that registry has the notice
      11  bakery  desk      has no receipt, and sends a notice to permits again
      12  bakery            !! the notice from desk to permits finds the office down
      13  bakery  registry  has no answer, and offers slip 2 to permits again
      14          permits   restarts
      14  bakery  permits   learns of the withdrawal from registry
      14  bakery  permits   refuses slip 2 for issue-permit, since it's withdrawn
      15  bakery  registry  hears that permits refused slip 2
      15  bakery  registry  saves slip 3 [unwinding: release-name at registry]
      15  bakery  registry  offers slip 3 to itself for release-name
      15  bakery  registry  accepts slip 3 and undoes reserve-name with release-name
      15  bakery  registry  saves slip 4 [withdrawn]
      19  bakery  desk      has no receipt, and sends a notice to permits again
      20  bakery  permits   answers the notice from desk
      21  bakery  desk      hears that permits has the notice

    bakery: withdrawn
      reserve-name by registry
      release-name by registry

    """
}

test "a refusal brings the news to the holder" {
  output = play("""
    offices desk registry permits
    step reserve-name by registry undo release-name
    step issue-permit by permits irreversible
    submit bakery to desk for reserve-name issue-permit
    lose acceptance from registry
    lose notice to registry
    duplicate notice after 20 to permits
    withdraw bakery at 1
    """)
  expect output == """
       0  bakery  desk      takes in the application
       0  bakery  desk      saves slip 1 [to do: reserve-name, issue-permit]
       0  bakery  desk      offers slip 1 to registry for reserve-name
       1  bakery  desk      takes in the withdrawal
       1  bakery  desk      sends a notice to registry
       1  bakery            !! the notice from desk to registry is lost
       1  bakery  desk      sends a notice to permits
       1  bakery            !! the notice from desk to permits will arrive twice, 20 ticks apart
       1  bakery  registry  accepts slip 1 and does reserve-name
       1  bakery  registry  saves slip 2 [to do: issue-permit; way back: release-name at registry]
       1  bakery            !! the acceptance of slip 1 from registry to desk is lost
       1  bakery  registry  offers slip 2 to permits for issue-permit
       2  bakery  permits   learns of the withdrawal from desk
       2  bakery  permits   answers the notice from desk
       2  bakery  permits   refuses slip 2 for issue-permit, since it's withdrawn
       3  bakery  desk      hears that permits has the notice
       3  bakery  registry  learns of the withdrawal from permits
       3  bakery  registry  hears that permits refused slip 2
       3  bakery  registry  saves slip 3 [unwinding: release-name at registry]
       3  bakery  registry  offers slip 3 to itself for release-name
       3  bakery  registry  accepts slip 3 and undoes reserve-name with release-name
       3  bakery  registry  saves slip 4 [withdrawn]
       4  bakery  desk      has no answer, and offers slip 1 to registry again
       5  bakery  desk      has no receipt, and sends a notice to registry again
       5  bakery  registry  has already accepted slip 1, and says so again
       6  bakery  registry  answers the notice from desk
       6  bakery  desk      hears that registry accepted slip 1, and drops its copy
       7  bakery  desk      hears that registry has the notice
      22  bakery  permits   answers the notice from desk
      23  bakery  desk      ignores a late receipt from permits

    bakery: withdrawn
      reserve-name by registry
      release-name by registry

    """
}

test "a withdrawal doesn't free a slip from an office that's down for good" {
  output = play("""
    offices desk registry annex
    step reserve-name by registry or annex undo release-name
    submit bakery to desk for reserve-name
    crash registry before offer down forever
    withdraw bakery at 2
    """)
  expect output == """
       0  bakery  desk      takes in the application
       0  bakery  desk      saves slip 1 [to do: reserve-name]
       0  bakery  desk      offers slip 1 to registry for reserve-name
       1  bakery  registry  !! crashes before it reads the offer, and is down for good
       2  bakery  desk      takes in the withdrawal
       2  bakery  desk      sends a notice to registry
       2  bakery  desk      sends a notice to annex
       3  bakery            !! the notice from desk to registry finds the office down
       3  bakery  annex     learns of the withdrawal from desk
       3  bakery  annex     answers the notice from desk
       4  bakery  desk      keeps offering slip 1 to registry (not shown)
       4  bakery  desk      hears that annex has the notice
       6  bakery  desk      keeps sending a notice to registry (not shown)

    bakery: stuck at desk, on its way to registry for reserve-name

    The office registry is down for good.

    """
}

test "a withdrawn slip waits for a person if an undo is refused" {
  output = play("""
    offices desk registry permits
    step reserve-name by registry undo release-name
    step issue-permit by permits irreversible
    submit bakery to desk for reserve-name issue-permit
    delay offer by 30 to permits until 25
    crash desk at 3 down 4
    withdraw bakery at 4
    refuse release-name times 1
    resume bakery at 70
    """)
  expect output == """
       0  bakery  desk      takes in the application
       0  bakery  desk      saves slip 1 [to do: reserve-name, issue-permit]
       0  bakery  desk      offers slip 1 to registry for reserve-name
       1  bakery  registry  accepts slip 1 and does reserve-name
       1  bakery  registry  saves slip 2 [to do: issue-permit; way back: release-name at registry]
       1  bakery  registry  offers slip 2 to permits for issue-permit
       1  bakery            !! the offer of slip 2 from registry to permits is delayed by 30 ticks
       2  bakery  desk      hears that registry accepted slip 1, and drops its copy
       3          desk      !! crashes, and is down for 4 ticks
       4  bakery  desk      is down, so a person waits at the door
       5  bakery  registry  has no answer, and offers slip 2 to permits again
       5  bakery            !! the offer of slip 2 from registry to permits is delayed by 30 ticks
       7          desk      restarts
       7  bakery  desk      takes in the withdrawal
       7  bakery  desk      sends a notice to registry
       7  bakery  desk      sends a notice to permits
       8  bakery  registry  learns of the withdrawal from desk
       8  bakery  registry  answers the notice from desk
       8  bakery  permits   learns of the withdrawal from desk
       8  bakery  permits   answers the notice from desk
       9  bakery  desk      hears that registry has the notice
       9  bakery  desk      hears that permits has the notice
      13  bakery  registry  has no answer, and offers slip 2 to permits again
      13  bakery            !! the offer of slip 2 from registry to permits is delayed by 30 ticks
      29  bakery  registry  has no answer, and offers slip 2 to permits again
      30  bakery  permits   refuses slip 2 for issue-permit, since it's withdrawn
      31  bakery  registry  hears that permits refused slip 2
      31  bakery  registry  saves slip 3 [unwinding: release-name at registry]
      31  bakery  registry  offers slip 3 to itself for release-name
      31  bakery  registry  refuses slip 3 for release-name
      31  bakery  registry  hears that registry refused slip 3
      31  bakery  registry  saves slip 4 [waiting for a person; unwinding: release-name at registry]
      32  bakery  permits   has already refused slip 2, and says so again
      33  bakery  registry  ignores a late answer from permits about slip 2
      36  bakery  permits   has already refused slip 2, and says so again
      37  bakery  registry  ignores a late answer from permits about slip 2
      44  bakery  permits   has already refused slip 2, and says so again
      45  bakery  registry  ignores a late answer from permits about slip 2
      70  bakery  registry  is told by a person to try again
      70  bakery  registry  saves slip 5 [unwinding: release-name at registry]
      70  bakery  registry  offers slip 5 to itself for release-name
      70  bakery  registry  accepts slip 5 and undoes reserve-name with release-name
      70  bakery  registry  saves slip 6 [withdrawn]

    bakery: withdrawn
      reserve-name by registry
      release-name by registry

    """
}

test "a slip that had unwound stays so, and notices are repeated after a restart" {
  output = play("""
    offices desk registry permits
    step reserve-name by registry undo release-name
    step issue-permit by permits irreversible
    submit bakery to desk for reserve-name issue-permit
    refuse issue-permit
    withdraw bakery at 10
    crash desk before receipt down 5
    """)
  expect output == """
       0  bakery  desk      takes in the application
       0  bakery  desk      saves slip 1 [to do: reserve-name, issue-permit]
       0  bakery  desk      offers slip 1 to registry for reserve-name
       1  bakery  registry  accepts slip 1 and does reserve-name
       1  bakery  registry  saves slip 2 [to do: issue-permit; way back: release-name at registry]
       1  bakery  registry  offers slip 2 to permits for issue-permit
       2  bakery  desk      hears that registry accepted slip 1, and drops its copy
       2  bakery  permits   refuses slip 2 for issue-permit
       3  bakery  registry  hears that permits refused slip 2
       3  bakery  registry  saves slip 3 [unwinding: release-name at registry]
       3  bakery  registry  offers slip 3 to itself for release-name
       3  bakery  registry  accepts slip 3 and undoes reserve-name with release-name
       3  bakery  registry  saves slip 4 [unwound]
      10  bakery  desk      takes in the withdrawal
      10  bakery  desk      sends a notice to registry
      10  bakery  desk      sends a notice to permits
      11  bakery  registry  learns of the withdrawal from desk
      11  bakery  registry  answers the notice from desk
      11  bakery  permits   learns of the withdrawal from desk
      11  bakery  permits   answers the notice from desk
      12  bakery  desk      !! crashes before it reads the receipt, and is down for 5 ticks
      12  bakery            !! the receipt from permits to desk finds the office down
      17          desk      restarts
      17  bakery  desk      has no receipt, and sends a notice to registry again
      18  bakery  registry  answers the notice from desk
      18  bakery  desk      has no receipt, and sends a notice to permits again
      19  bakery  desk      hears that registry has the notice
      19  bakery  permits   answers the notice from desk
      20  bakery  desk      hears that permits has the notice

    bakery: unwound, since issue-permit was refused
      reserve-name by registry
      release-name by registry

    """
}

test "the summary says once that a withdrawal at a closed office was never taken in" {
  output = play("""
    offices desk registry permits
    step reserve by registry undo release
    step permit by permits irreversible
    submit shop to desk for reserve permit
    crash permits at 0 down 10
    crash desk at 3 down forever
    withdraw shop at 4
    withdraw shop at 5
    """)
  expect output == """
       0  shop  desk      takes in the application
       0  shop  desk      saves slip 1 [to do: reserve, permit]
       0  shop  desk      offers slip 1 to registry for reserve
       0        permits   !! crashes, and is down for 10 ticks
       1  shop  registry  accepts slip 1 and does reserve
       1  shop  registry  saves slip 2 [to do: permit; way back: release at registry]
       1  shop  registry  offers slip 2 to permits for permit
       2  shop  desk      hears that registry accepted slip 1, and drops its copy
       2  shop            !! the offer of slip 2 from registry to permits finds the office down
       3        desk      !! crashes, and is down for good
       4  shop  desk      is down, so a person waits at the door
       5  shop  desk      is down, so a person waits at the door
       5  shop  registry  has no answer, and offers slip 2 to permits again
       6  shop            !! the offer of slip 2 from registry to permits finds the office down
      10        permits   restarts
      13  shop  registry  has no answer, and offers slip 2 to permits again
      14  shop  permits   accepts slip 2 and does permit
      14  shop  permits   saves slip 3 [completed]
      15  shop  registry  hears that permits accepted slip 2, and drops its copy

    shop: completed
      reserve by registry
      permit by permits

    The withdrawal of shop was never taken in.
    The office desk is down for good.

    """
}

test "withdrawals that were never taken in are listed after late ones, and before other remarks" {
  output = play("""
    offices desk registry annex
    step reserve by registry undo release
    submit shop to desk at 5 for reserve
    submit bakery to desk at 5 for reserve
    submit kiosk to annex at 5 for reserve
    submit garage to annex at 5 for reserve
    crash annex at 0 down forever
    withdraw kiosk at 6
    withdraw shop at 1
    withdraw bakery at 1
    withdraw bakery at 20
    lose refusal
    """)
  expect output == """
       0          annex     !! crashes, and is down for good
       1  shop              (a person finds nothing to withdraw)
       1  bakery            (a person finds nothing to withdraw)
       5  shop    desk      takes in the application
       5  shop    desk      saves slip 1 [to do: reserve]
       5  shop    desk      offers slip 1 to registry for reserve
       5  bakery  desk      takes in the application
       5  bakery  desk      saves slip 1 [to do: reserve]
       5  bakery  desk      offers slip 1 to registry for reserve
       5  kiosk   annex     is down, so a person waits at the door
       5  garage  annex     is down, so a person waits at the door
       6  kiosk   annex     is down, so a person waits at the door
       6  shop    registry  accepts slip 1 and does reserve
       6  shop    registry  saves slip 2 [completed]
       6  bakery  registry  accepts slip 1 and does reserve
       6  bakery  registry  saves slip 2 [completed]
       7  shop    desk      hears that registry accepted slip 1, and drops its copy
       7  bakery  desk      hears that registry accepted slip 1, and drops its copy
      20  bakery  desk      takes in the withdrawal
      20  bakery  desk      sends a notice to registry
      21  bakery  registry  learns of the withdrawal from desk
      21  bakery  registry  answers the notice from desk
      22  bakery  desk      hears that registry has the notice

    shop: completed
      reserve by registry

    bakery: completed
      reserve by registry

    kiosk: never taken in

    garage: never taken in

    The withdrawal of bakery came too late.
    The withdrawal of shop was never taken in.
    The withdrawal of kiosk was never taken in.
    The office annex is down for good.
    The fault on line 12 never struck.

    """
}
