// When a slip waits for a person, and where it goes once they resume it.
import ./plays { completed, play, play_town }

test "after the permit, a refusal waits for a person" {
  output = play_town(["refuse publish"])
  expect output.contains("permits saves slip 5 [waiting for a person; to do: publish; no way back]")
  expect output.contains("bakery: waiting for a person at permits, since publish was refused")
  expect play_town(["refuse publish times 1", "resume bakery at 20"]).ends_with(completed)
}

test "a refused undo waits for a person" {
  expect play_town(["refuse permit", "refuse cancel"]).ends_with("""
    bakery: waiting for a person at fire, since undoing inspect was refused
     reserve by registry
     inspect by fire
    """)
  resumed = play_town(["refuse permit times 1", "refuse cancel times 1", "resume bakery at 20"])
  expect resumed.ends_with(" cancel by fire\n release by registry")
}

test "a person can do nothing for a slip that isn't waiting" {
  output = play_town(["resume bakery at {each(0, 2, 50)}"])
  expect output.contains("bakery (a person finds nothing to resume)")
    and output.ends_with(completed)
  early = play_town(["submit cafe to desk at 9 for reserve", "resume cafe at 1"])
  expect early.contains(" 1 cafe (a person finds nothing to resume)")
}

test "a person sends the slip past an office that has closed for good" {
  output = play("""
    offices desk permits gazette annex
    step issue-permit by permits irreversible
    step publish-notice by gazette or annex irreversible
    submit bakery to desk for issue-permit publish-notice
    refuse publish-notice until 30
    crash gazette at 20 down forever
    resume bakery at 40 with annex
    """)
  expect output == """
       0  bakery  desk     takes in the application
       0  bakery  desk     saves slip 1 [to do: issue-permit, publish-notice]
       0  bakery  desk     offers slip 1 to permits for issue-permit
       1  bakery  permits  accepts slip 1 and does issue-permit
       1  bakery  permits  saves slip 2 [to do: publish-notice; no way back]
       1  bakery  permits  offers slip 2 to gazette for publish-notice
       2  bakery  desk     hears that permits accepted slip 1, and drops its copy
       2  bakery  gazette  refuses slip 2 for publish-notice
       3  bakery  permits  hears that gazette refused slip 2
       3  bakery  permits  saves slip 3 [to do: publish-notice; no way back]
       3  bakery  permits  offers slip 3 to annex for publish-notice
       4  bakery  annex    refuses slip 3 for publish-notice
       5  bakery  permits  hears that annex refused slip 3
       5  bakery  permits  saves slip 4 [waiting for a person; to do: publish-notice; no way back]
      20          gazette  !! crashes, and is down for good
      40  bakery  permits  is told by a person to try annex
      40  bakery  permits  saves slip 5 [to do: publish-notice; no way back]
      40  bakery  permits  offers slip 5 to annex for publish-notice
      41  bakery  annex    accepts slip 5 and does publish-notice
      41  bakery  annex    saves slip 6 [completed]
      42  bakery  permits  hears that annex accepted slip 5, and drops its copy

    bakery: completed
      issue-permit by permits
      publish-notice by annex

    The office gazette is down for good.

    """
}

test "the offices after the named one are asked, and a plain resume begins at the first" {
  output = play("""
    offices permits gazette annex herald
    step issue-permit by permits irreversible
    step publish-notice by gazette or annex or herald irreversible
    submit bakery to permits for issue-permit publish-notice
    refuse publish-notice until 30
    resume bakery at 20 with annex
    resume bakery at 40
    """)
  expect output == """
       0  bakery  permits  takes in the application
       0  bakery  permits  saves slip 1 [to do: issue-permit, publish-notice]
       0  bakery  permits  offers slip 1 to itself for issue-permit
       0  bakery  permits  accepts slip 1 and does issue-permit
       0  bakery  permits  saves slip 2 [to do: publish-notice; no way back]
       0  bakery  permits  offers slip 2 to gazette for publish-notice
       1  bakery  gazette  refuses slip 2 for publish-notice
       2  bakery  permits  hears that gazette refused slip 2
       2  bakery  permits  saves slip 3 [to do: publish-notice; no way back]
       2  bakery  permits  offers slip 3 to annex for publish-notice
       3  bakery  annex    refuses slip 3 for publish-notice
       4  bakery  permits  hears that annex refused slip 3
       4  bakery  permits  saves slip 4 [to do: publish-notice; no way back]
       4  bakery  permits  offers slip 4 to herald for publish-notice
       5  bakery  herald   refuses slip 4 for publish-notice
       6  bakery  permits  hears that herald refused slip 4
       6  bakery  permits  saves slip 5 [waiting for a person; to do: publish-notice; no way back]
      20  bakery  permits  is told by a person to try annex
      20  bakery  permits  saves slip 6 [to do: publish-notice; no way back]
      20  bakery  permits  offers slip 6 to annex for publish-notice
      21  bakery  annex    refuses slip 6 for publish-notice
      22  bakery  permits  hears that annex refused slip 6
      22  bakery  permits  saves slip 7 [to do: publish-notice; no way back]
      22  bakery  permits  offers slip 7 to herald for publish-notice
      23  bakery  herald   refuses slip 7 for publish-notice
      24  bakery  permits  hears that herald refused slip 7
      24  bakery  permits  saves slip 8 [waiting for a person; to do: publish-notice; no way back]
      40  bakery  permits  is told by a person to try again
      40  bakery  permits  saves slip 9 [to do: publish-notice; no way back]
      40  bakery  permits  offers slip 9 to gazette for publish-notice
      41  bakery  gazette  accepts slip 9 and does publish-notice
      41  bakery  gazette  saves slip 10 [completed]
      42  bakery  permits  hears that gazette accepted slip 9, and drops its copy

    bakery: completed
      issue-permit by permits
      publish-notice by gazette

    """
}

test "a slip goes on waiting if its step doesn't list the named office" {
  output = play("""
    offices permits gazette annex fire
    step issue-permit by permits or fire irreversible
    step publish-notice by gazette or annex irreversible
    submit bakery to permits for issue-permit publish-notice
    refuse publish-notice until 10
    resume bakery at 1 with annex
    resume bakery at 20 with fire
    resume bakery at 30 with gazette
    resume bakery at 40 with fire
    """)
  expect output == """
       0  bakery  permits  takes in the application
       0  bakery  permits  saves slip 1 [to do: issue-permit, publish-notice]
       0  bakery  permits  offers slip 1 to itself for issue-permit
       0  bakery  permits  accepts slip 1 and does issue-permit
       0  bakery  permits  saves slip 2 [to do: publish-notice; no way back]
       0  bakery  permits  offers slip 2 to gazette for publish-notice
       1  bakery           (a person finds nothing to resume)
       1  bakery  gazette  refuses slip 2 for publish-notice
       2  bakery  permits  hears that gazette refused slip 2
       2  bakery  permits  saves slip 3 [to do: publish-notice; no way back]
       2  bakery  permits  offers slip 3 to annex for publish-notice
       3  bakery  annex    refuses slip 3 for publish-notice
       4  bakery  permits  hears that annex refused slip 3
       4  bakery  permits  saves slip 4 [waiting for a person; to do: publish-notice; no way back]
      20  bakery  permits  can't send the slip to fire, so it goes on waiting
      30  bakery  permits  is told by a person to try gazette
      30  bakery  permits  saves slip 5 [to do: publish-notice; no way back]
      30  bakery  permits  offers slip 5 to gazette for publish-notice
      31  bakery  gazette  accepts slip 5 and does publish-notice
      31  bakery  gazette  saves slip 6 [completed]
      32  bakery  permits  hears that gazette accepted slip 5, and drops its copy
      40  bakery           (a person finds nothing to resume)

    bakery: completed
      issue-permit by permits
      publish-notice by gazette

    """
}

test "people at the door keep the offices that they name, which may be the holder" {
  output = play("""
    offices permits gazette fire
    step issue-permit by permits irreversible
    step publish-notice by gazette or permits irreversible
    submit bakery to permits for issue-permit publish-notice
    refuse publish-notice until 10
    crash permits at 15 down 10
    resume bakery at 17 with fire
    resume bakery at 18 with permits
    resume bakery at 19 with gazette
    """)
  expect output == """
       0  bakery  permits  takes in the application
       0  bakery  permits  saves slip 1 [to do: issue-permit, publish-notice]
       0  bakery  permits  offers slip 1 to itself for issue-permit
       0  bakery  permits  accepts slip 1 and does issue-permit
       0  bakery  permits  saves slip 2 [to do: publish-notice; no way back]
       0  bakery  permits  offers slip 2 to gazette for publish-notice
       1  bakery  gazette  refuses slip 2 for publish-notice
       2  bakery  permits  hears that gazette refused slip 2
       2  bakery  permits  saves slip 3 [to do: publish-notice; no way back]
       2  bakery  permits  offers slip 3 to itself for publish-notice
       2  bakery  permits  refuses slip 3 for publish-notice
       2  bakery  permits  hears that permits refused slip 3
       2  bakery  permits  saves slip 4 [waiting for a person; to do: publish-notice; no way back]
      15          permits  !! crashes, and is down for 10 ticks
      17  bakery  permits  is down, so a person waits at the door
      18  bakery  permits  is down, so a person waits at the door
      19  bakery  permits  is down, so a person waits at the door
      25          permits  restarts
      25  bakery  permits  can't send the slip to fire, so it goes on waiting
      25  bakery  permits  is told by a person to try permits
      25  bakery  permits  saves slip 5 [to do: publish-notice; no way back]
      25  bakery  permits  offers slip 5 to itself for publish-notice
      25  bakery           (a person finds nothing to resume)
      25  bakery  permits  accepts slip 5 and does publish-notice
      25  bakery  permits  saves slip 6 [completed]

    bakery: completed
      issue-permit by permits
      publish-notice by permits

    """
}

test "a refused undo can be sent to the office that did the step" {
  output = play("""
    offices desk registry fire permits
    step reserve-name by registry undo release-name
    step book-inspection by fire undo cancel-inspection
    step issue-permit by permits irreversible
    submit bakery to desk for reserve-name book-inspection issue-permit
    refuse issue-permit
    refuse release-name until 10
    resume bakery at 20 with permits
    resume bakery at 30 with registry
    """)
  expect output == """
       0  bakery  desk      takes in the application
       0  bakery  desk      saves slip 1 [to do: reserve-name, book-inspection, issue-permit]
       0  bakery  desk      offers slip 1 to registry for reserve-name
       1  bakery  registry  accepts slip 1 and does reserve-name
       1  bakery  registry  saves slip 2 [to do: book-inspection, issue-permit; way back: release-name at registry]
       1  bakery  registry  offers slip 2 to fire for book-inspection
       2  bakery  desk      hears that registry accepted slip 1, and drops its copy
       2  bakery  fire      accepts slip 2 and does book-inspection
       2  bakery  fire      saves slip 3 [to do: issue-permit; way back: cancel-inspection at fire, release-name at registry]
       2  bakery  fire      offers slip 3 to permits for issue-permit
       3  bakery  registry  hears that fire accepted slip 2, and drops its copy
       3  bakery  permits   refuses slip 3 for issue-permit
       4  bakery  fire      hears that permits refused slip 3
       4  bakery  fire      saves slip 4 [unwinding: cancel-inspection at fire, release-name at registry]
       4  bakery  fire      offers slip 4 to itself for cancel-inspection
       4  bakery  fire      accepts slip 4 and undoes book-inspection with cancel-inspection
       4  bakery  fire      saves slip 5 [unwinding: release-name at registry]
       4  bakery  fire      offers slip 5 to registry for release-name
       5  bakery  registry  refuses slip 5 for release-name
       6  bakery  fire      hears that registry refused slip 5
       6  bakery  fire      saves slip 6 [waiting for a person; unwinding: release-name at registry]
      20  bakery  fire      can't send the slip to permits, so it goes on waiting
      30  bakery  fire      is told by a person to try registry
      30  bakery  fire      saves slip 7 [unwinding: release-name at registry]
      30  bakery  fire      offers slip 7 to registry for release-name
      31  bakery  registry  accepts slip 7 and undoes reserve-name with release-name
      31  bakery  registry  saves slip 8 [unwound]
      32  bakery  fire      hears that registry accepted slip 7, and drops its copy

    bakery: unwound, since issue-permit was refused
      reserve-name by registry
      book-inspection by fire
      cancel-inspection by fire
      release-name by registry

    """
}

test "naming another office doesn't move a slip whose offer has no answer" {
  output = play("""
    offices permits gazette annex herald
    step issue-permit by permits irreversible
    step publish-notice by gazette or annex or herald irreversible
    submit bakery to permits for issue-permit publish-notice
    refuse publish-notice until 10
    resume bakery at 20 with annex
    lose acceptance since 20
    resume bakery at 22 with herald
    """)
  expect output == """
       0  bakery  permits  takes in the application
       0  bakery  permits  saves slip 1 [to do: issue-permit, publish-notice]
       0  bakery  permits  offers slip 1 to itself for issue-permit
       0  bakery  permits  accepts slip 1 and does issue-permit
       0  bakery  permits  saves slip 2 [to do: publish-notice; no way back]
       0  bakery  permits  offers slip 2 to gazette for publish-notice
       1  bakery  gazette  refuses slip 2 for publish-notice
       2  bakery  permits  hears that gazette refused slip 2
       2  bakery  permits  saves slip 3 [to do: publish-notice; no way back]
       2  bakery  permits  offers slip 3 to annex for publish-notice
       3  bakery  annex    refuses slip 3 for publish-notice
       4  bakery  permits  hears that annex refused slip 3
       4  bakery  permits  saves slip 4 [to do: publish-notice; no way back]
       4  bakery  permits  offers slip 4 to herald for publish-notice
       5  bakery  herald   refuses slip 4 for publish-notice
       6  bakery  permits  hears that herald refused slip 4
       6  bakery  permits  saves slip 5 [waiting for a person; to do: publish-notice; no way back]
      20  bakery  permits  is told by a person to try annex
      20  bakery  permits  saves slip 6 [to do: publish-notice; no way back]
      20  bakery  permits  offers slip 6 to annex for publish-notice
      21  bakery  annex    accepts slip 6 and does publish-notice
      21  bakery  annex    saves slip 7 [completed]
      21  bakery           !! the acceptance of slip 6 from annex to permits is lost
      22  bakery           (a person finds nothing to resume)
      24  bakery  permits  has no answer, and offers slip 6 to annex again
      25  bakery  annex    has already accepted slip 6, and says so again
      26  bakery  permits  hears that annex accepted slip 6, and drops its copy

    bakery: completed
      issue-permit by permits
      publish-notice by annex

    """
}

test "an office that the step lists, but that didn't do it, is never asked for the undo" {
  output = play("""
    offices desk registry annex permits
    step reserve-name by registry or annex undo release-name
    step issue-permit by permits irreversible
    submit bakery to desk for reserve-name issue-permit
    refuse reserve-name by registry
    refuse issue-permit
    refuse release-name times 1
    resume bakery at 20 with registry
    resume bakery at 30 with annex
    """)
  expect output.ends_with("""
      20  bakery  annex     can't send the slip to registry, so it goes on waiting
      30  bakery  annex     is told by a person to try annex
      30  bakery  annex     saves slip 6 [unwinding: release-name at annex]
      30  bakery  annex     offers slip 6 to itself for release-name
      30  bakery  annex     accepts slip 6 and undoes reserve-name with release-name
      30  bakery  annex     saves slip 7 [unwound]

    bakery: unwound, since issue-permit was refused
      reserve-name by annex
      release-name by annex

    """)
}

test "the office that's named counts for the refused step alone" {
  output = play("""
    offices permits gazette annex
    step issue-permit by permits irreversible
    step publish-notice by gazette or annex irreversible
    step file-record by gazette or annex irreversible
    submit bakery to permits for issue-permit publish-notice file-record
    refuse publish-notice until 10
    resume bakery at 20 with annex
    """)
  expect output.ends_with("  publish-notice by annex\n  file-record by gazette\n")
}
