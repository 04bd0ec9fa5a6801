import random
import ./office { OfferId }

fn offer(serial: Int) -> Request { :offer(OfferId { application: "bakery", serial }) }

test "an outbox agrees with a plain list" (seed: u32) {
  var rng = random.new(seed), outbox = Outbox(), model = List<(Request, Bool)>()
  for serial in 0..300 {
    match rng.below(8) {
      0 | 1 | 2 => {
        outbox.push_back(offer(serial))
        model.push((offer(serial), false))
      }
      3 => if not model.is_empty() {
        outbox.pop_front()
        model.remove(0)
      }
      4 | 5 => {
        count = rng.below(model.size + 1)
        outbox.rotate(count)
        model = model[count..] + model[..count]
      }
      else => if rng.chance(0.5) {
        request = offer(rng.below(serial + 1))
        outbox.unmute(request)
        model = model.map(((other, is_muted)) => (copy other, is_muted and other != request))
      }
    }

    if not model.is_empty() and rng.chance(0.7) {
      outbox.mute_last()
      model[model.size - 1].1 = true
    }

    expect outbox.size() == model.size
    expect outbox.muted_at_front() == (model.find_where(entry => not entry.1) else model.size)
    if model.first() is some((request, _)) { expect outbox.first() == request }
  }
}

fn Tree.depth(self) -> Int {
  if self is :node(node) { 1 + max(node.before.depth(), node.after.depth()) } else { 0 }
}

test "the tree stays shallow" {
  var outbox = Outbox()
  for serial in 0..10_000 {
    outbox.push_back(offer(serial))
    outbox.rotate(serial % 3)
  }

  expect outbox.tree.depth() <= 40
}
