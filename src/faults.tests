import ./office { OfferId }

fn acceptance() -> Message {
  Message {
    from: "registry",
    to: "desk",
    body: :answer(OfferId { application: "bakery", serial: 1 }, :accepted),
  }
}

// What chaos does to 1,000 messages at one stage.
fn chaos_at(stage: Stage, percent: Int) -> List<Effect> {
  var faults = Faults([], Chaos { percent, until: 1 }, 1), effects = List<Effect>()
  for _ in 0..1000 {
    if faults.strike(stage, acceptance(), 0) is some(effect) { effects.push(effect) }
  }

  effects
}

test "chaos strikes as often as it's told to" {
  stage = each(Stage.all)
  expect chaos_at(stage, 0).size == 0 and chaos_at(stage, 100).size == 1000
  expect 250 <= chaos_at(stage, 30).size <= 350
}

// The drawn traces would all keep the rules if chaos left a kind of fault out.
test "chaos has every kind of fault, each at its own stage" {
  in_transit = chaos_at(:in_transit, 100)
  expect in_transit.has(:lose) and in_transit.has(:delay(1)) and in_transit.has(:duplicate(20))
  expect in_transit.all(effect => effect is :lose | :delay(_) | :duplicate(_))
  expect chaos_at(:on_arrival, 100).all(effect => effect is :crash_before(:ticks(_)))
  expect chaos_at(:at_decision, 100).all(effect => effect is :refuse)
  expect chaos_at(:after_save, 100).all(effect => effect is :crash_after(:ticks(_)))
}
