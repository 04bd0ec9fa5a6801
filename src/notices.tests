// How the news of a withdrawal spreads: by notices, by their repeats and on other messages.
import ./plays { play, play_town, strikes }

test "lost notices are repeated with the same waits as offers" {
  output = play_town(["withdraw bakery at 0", "lose notice to annex times 6"])
  for tick in [4, 12, 28, 60, 124, 188] {
    expect output.contains(" {tick} bakery desk has no receipt, and sends a notice to annex again")
  }

  expect output.count("!! the notice from desk to annex is lost") == 6
  expect output.count("has no receipt") == 6
}

test "after a restart, notices and offers take turns" {
  output = play_town([
    "submit cafe to desk for inspect",
    "withdraw cafe at 0",
    "submit dairy to desk for inspect",
    "lose message until 1",
    "crash desk at 1 down 9",
  ])
  expect output.contains(" 11 cafe desk has no answer")
  expect output.contains(" 12 cafe desk has no receipt")
  expect output.contains(" 13 dairy desk has no answer")
}

// From tick 50 on, the only messages are notices and receipts.
test "faults strike notices and receipts, unless they ask for a slip" {
  kind = each("notice", "receipt", "message", "offer")
  office = if kind == "receipt" { "desk" } else { "fire" }
  fault = each(
    "lose {kind}",
    "delay {kind} by 2",
    "duplicate {kind} after 2",
    "crash {office} before {kind} down 2",
    "crash {office} after {kind} down 2",
  )
  expect strikes("withdraw bakery at 50\n{fault} since 50 for bakery") == (kind != "offer")
  expect not strikes("withdraw bakery at 50\n{fault} since 50 slip {each(1, 5)}")
}

test "an office learns of a withdrawal once, however many notices it gets" {
  output = play_town(["withdraw bakery at 50", "lose receipt from fire"])
  expect output.contains(" 51 bakery fire learns of the withdrawal from desk\n")
  expect output.count("fire answers the notice") == 2 and output.count("fire learns") == 1
}

test "a repeated offer carries the news, and so does a repeated answer" {
  by_offer = play_town(["lose notice until 40", "lose offer", "withdraw bakery at 2"])
  expect by_offer.contains(" 5 bakery registry learns of the withdrawal from desk\n")
  by_answer = play_town([
    "lose notice to registry until 40",
    "lose acceptance from fire",
    "withdraw bakery at 3",
  ])
  expect by_answer.contains(
    " 7 bakery registry learns of the withdrawal from fire\n 7 bakery registry hears that fire"
  )
}

test "a message that was sent before the withdrawal doesn't carry the news" {
  output = play_town(["lose notice until 40", "withdraw bakery at 0"])
  expect output.contains(" 1 bakery registry accepts slip 1")
  expect output.contains(" 61 bakery registry learns")
}

test "the news is saved with whatever the office does about the message" {
  before = play_town(["withdraw bakery at 50", "crash fire before notice down 2"])
  expect before.contains(" 55 bakery fire learns")
  after = play_town(["withdraw bakery at 50", "crash fire after notice down 2"])
  expect after.contains(" 51 bakery fire learns") and after.count("fire learns") == 1
}

test "a repeated offer brings the news to an office that missed its notice" {
  output = play("""
    offices desk registry permits
    step reserve-name by registry undo release-name
    step issue-permit by permits irreversible
    submit bakery to desk for reserve-name issue-permit
    crash permits at 0 down 14
    withdraw bakery at 7
    """)
  expect output == """
       0  bakery  desk      takes in the application
       0  bakery  desk      saves slip 1 [to do: reserve-name, issue-permit]
       0  bakery  desk      offers slip 1 to registry for reserve-name
       0          permits   !! crashes, and is down for 14 ticks
       1  bakery  registry  accepts slip 1 and does reserve-name
       1  bakery  registry  saves slip 2 [to do: issue-permit; way back: release-name at registry]
       1  bakery  registry  offers slip 2 to permits for issue-permit
       2  bakery  desk      hears that registry accepted slip 1, and drops its copy
       2  bakery            !! the offer of slip 2 from registry to permits finds the office down
       5  bakery  registry  has no answer, and offers slip 2 to permits again
       6  bakery            !! the offer of slip 2 from registry to permits finds the office down
       7  bakery  desk      takes in the withdrawal
       7  bakery  desk      sends a notice to registry
       7  bakery  desk      sends a notice to permits
       8  bakery  registry  learns of the withdrawal from desk
       8  bakery  registry  answers the notice from desk
       8  bakery            !! the notice from desk to permits finds the office down
       9  bakery  desk      hears that registry has the notice
      11  bakery  desk      has no receipt, and sends a notice to permits again
      12  bakery            !! the notice from desk to permits finds the office down
      13  bakery  registry  has no answer, and offers slip 2 to permits again
      14          permits   restarts
      14  bakery  permits   learns of the withdrawal from registry
      14  bakery  permits   refuses slip 2 for issue-permit, since it's withdrawn
      15  bakery  registry  hears that permits refused slip 2
      15  bakery  registry  saves slip 3 [unwinding: release-name at registry]
      15  bakery  registry  offers slip 3 to itself for release-name
      15  bakery  registry  accepts slip 3 and undoes reserve-name with release-name
      15  bakery  registry  saves slip 4 [withdrawn]
      19  bakery  desk      has no receipt, and sends a notice to permits again
      20  bakery  permits   answers the notice from desk
      21  bakery  desk      hears that permits has the notice

    bakery: withdrawn
      reserve-name by registry
      release-name by registry

    """
}

test "a refusal brings the news to the holder" {
  output = play("""
    offices desk registry permits
    step reserve-name by registry undo release-name
    step issue-permit by permits irreversible
    submit bakery to desk for reserve-name issue-permit
    lose acceptance from registry
    lose notice to registry
    duplicate notice after 20 to permits
    withdraw bakery at 1
    """)
  expect output == """
       0  bakery  desk      takes in the application
       0  bakery  desk      saves slip 1 [to do: reserve-name, issue-permit]
       0  bakery  desk      offers slip 1 to registry for reserve-name
       1  bakery  desk      takes in the withdrawal
       1  bakery  desk      sends a notice to registry
       1  bakery            !! the notice from desk to registry is lost
       1  bakery  desk      sends a notice to permits
       1  bakery            !! the notice from desk to permits will arrive twice, 20 ticks apart
       1  bakery  registry  accepts slip 1 and does reserve-name
       1  bakery  registry  saves slip 2 [to do: issue-permit; way back: release-name at registry]
       1  bakery            !! the acceptance of slip 1 from registry to desk is lost
       1  bakery  registry  offers slip 2 to permits for issue-permit
       2  bakery  permits   learns of the withdrawal from desk
       2  bakery  permits   answers the notice from desk
       2  bakery  permits   refuses slip 2 for issue-permit, since it's withdrawn
       3  bakery  desk      hears that permits has the notice
       3  bakery  registry  learns of the withdrawal from permits
       3  bakery  registry  hears that permits refused slip 2
       3  bakery  registry  saves slip 3 [unwinding: release-name at registry]
       3  bakery  registry  offers slip 3 to itself for release-name
       3  bakery  registry  accepts slip 3 and undoes reserve-name with release-name
       3  bakery  registry  saves slip 4 [withdrawn]
       4  bakery  desk      has no answer, and offers slip 1 to registry again
       5  bakery  desk      has no receipt, and sends a notice to registry again
       5  bakery  registry  has already accepted slip 1, and says so again
       6  bakery  registry  answers the notice from desk
       6  bakery  desk      hears that registry accepted slip 1, and drops its copy
       7  bakery  desk      hears that registry has the notice
      22  bakery  permits   answers the notice from desk
      23  bakery  desk      ignores a late receipt from permits

    bakery: withdrawn
      reserve-name by registry
      release-name by registry

    """
}

test "a slip that had unwound stays so, and notices are repeated after a restart" {
  output = play("""
    offices desk registry permits
    step reserve-name by registry undo release-name
    step issue-permit by permits irreversible
    submit bakery to desk for reserve-name issue-permit
    refuse issue-permit
    withdraw bakery at 10
    crash desk before receipt down 5
    """)
  expect output == """
       0  bakery  desk      takes in the application
       0  bakery  desk      saves slip 1 [to do: reserve-name, issue-permit]
       0  bakery  desk      offers slip 1 to registry for reserve-name
       1  bakery  registry  accepts slip 1 and does reserve-name
       1  bakery  registry  saves slip 2 [to do: issue-permit; way back: release-name at registry]
       1  bakery  registry  offers slip 2 to permits for issue-permit
       2  bakery  desk      hears that registry accepted slip 1, and drops its copy
       2  bakery  permits   refuses slip 2 for issue-permit
       3  bakery  registry  hears that permits refused slip 2
       3  bakery  registry  saves slip 3 [unwinding: release-name at registry]
       3  bakery  registry  offers slip 3 to itself for release-name
       3  bakery  registry  accepts slip 3 and undoes reserve-name with release-name
       3  bakery  registry  saves slip 4 [unwound]
      10  bakery  desk      takes in the withdrawal
      10  bakery  desk      sends a notice to registry
      10  bakery  desk      sends a notice to permits
      11  bakery  registry  learns of the withdrawal from desk
      11  bakery  registry  answers the notice from desk
      11  bakery  permits   learns of the withdrawal from desk
      11  bakery  permits   answers the notice from desk
      12  bakery  desk      !! crashes before it reads the receipt, and is down for 5 ticks
      12  bakery            !! the receipt from permits to desk finds the office down
      17          desk      restarts
      17  bakery  desk      has no receipt, and sends a notice to registry again
      18  bakery  registry  answers the notice from desk
      18  bakery  desk      has no receipt, and sends a notice to permits again
      19  bakery  desk      hears that registry has the notice
      19  bakery  permits   answers the notice from desk
      20  bakery  desk      hears that permits has the notice

    bakery: unwound, since issue-permit was refused
      reserve-name by registry
      release-name by registry

    """
}
