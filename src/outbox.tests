import random
import ./office { OfferId }

fn offer(serial: Int) -> Request { :offer(OfferId { application: "bakery", serial }) }

test "an outbox agrees with a plain list" (seed: u32) {
  var rng = random.new(seed), outbox = Outbox(), model = List<Request>()
  var last_rotation = 0  // only the offers with lower serials have been through one
  for serial in 0..300 {
    match rng.below(6) {
      0 | 1 | 2 => {
        outbox.push_back(offer(serial))
        model.push(offer(serial))
      }
      3 => if not model.is_empty() {
        outbox.pop_front()
        model.remove(0)
      }
      else => {
        count = rng.below(model.size + 1)
        outbox.rotate(count)
        model = model[count..] + model[..count]
        last_rotation = serial
      }
    }

    expect outbox.size() == model.size
    if model.first() is some(request) { expect outbox.first() == request }
    sought = rng.below(serial + 1)
    expect outbox.position(offer(sought))
      == if sought < last_rotation { model.find(offer(sought)) } else { none }
  }
}

fn Tree.depth(self) -> Int {
  if self is :node(node) { 1 + max(node.before.depth(), node.after.depth()) } else { 0 }
}

test "the tree stays shallow" {
  var outbox = Outbox()
  for serial in 0..10_000 {
    outbox.push_back(offer(serial))
    outbox.rotate(serial % 3)
  }

  expect outbox.tree.depth() <= 40
}
