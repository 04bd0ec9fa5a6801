import ./plays { play }

test "the summary says what each halted slip waits for, or is stuck on" {
  output = play("""
    offices desk registry permits gazette
    step reserve by registry undo release
    step permit by permits irreversible
    step publish by gazette irreversible
    submit shop to desk for reserve permit
    submit cafe to permits at 10 for permit publish
    submit farm to desk at 20 for reserve permit
    refuse permit for shop
    refuse release for shop
    refuse publish
    refuse permit for farm
    crash registry before offer down forever for farm slip 3
    """)
  expect output == """
       0  shop  desk      takes in the application
       0  shop  desk      saves slip 1 [to do: reserve, permit]
       0  shop  desk      offers slip 1 to registry for reserve
       1  shop  registry  accepts slip 1 and does reserve
       1  shop  registry  saves slip 2 [to do: permit; way back: release at registry]
       1  shop  registry  offers slip 2 to permits for permit
       2  shop  desk      hears that registry accepted slip 1, and drops its copy
       2  shop  permits   refuses slip 2 for permit
       3  shop  registry  hears that permits refused slip 2
       3  shop  registry  saves slip 3 [unwinding: release at registry]
       3  shop  registry  offers slip 3 to itself for release
       3  shop  registry  refuses slip 3 for release
       3  shop  registry  hears that registry refused slip 3
       3  shop  registry  saves slip 4 [waiting for a person; unwinding: release at registry]
      10  cafe  permits   takes in the application
      10  cafe  permits   saves slip 1 [to do: permit, publish]
      10  cafe  permits   offers slip 1 to itself for permit
      10  cafe  permits   accepts slip 1 and does permit
      10  cafe  permits   saves slip 2 [to do: publish; no way back]
      10  cafe  permits   offers slip 2 to gazette for publish
      11  cafe  gazette   refuses slip 2 for publish
      12  cafe  permits   hears that gazette refused slip 2
      12  cafe  permits   saves slip 3 [waiting for a person; to do: publish; no way back]
      20  farm  desk      takes in the application
      20  farm  desk      saves slip 1 [to do: reserve, permit]
      20  farm  desk      offers slip 1 to registry for reserve
      21  farm  registry  accepts slip 1 and does reserve
      21  farm  registry  saves slip 2 [to do: permit; way back: release at registry]
      21  farm  registry  offers slip 2 to permits for permit
      22  farm  desk      hears that registry accepted slip 1, and drops its copy
      22  farm  permits   refuses slip 2 for permit
      23  farm  registry  hears that permits refused slip 2
      23  farm  registry  saves slip 3 [unwinding: release at registry]
      23  farm  registry  offers slip 3 to itself for release
      23  farm  registry  !! crashes before it reads the offer, and is down for good

    shop: waiting for a person at registry, since undoing reserve was refused
      reserve by registry

    cafe: waiting for a person at permits, since publish was refused
      permit by permits

    farm: stuck at registry, on its way to registry for release
      reserve by registry

    The office registry is down for good.

    """
}
