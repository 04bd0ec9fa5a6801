// The model says, for each request of an outbox, whether it's known to be hidden.
import random

test "a forecast agrees with a plain list" (seed: u32) {
  var rng = random.new(seed), forecast = Forecast(), model = List<Bool>()
  for _ in 0..300 {
    match if model.is_empty() { 0 } else { rng.below(8) } {
      0 | 1 => model.push(false)
      2 => {
        forecast.play_front()
        model.remove(0)
      }
      3 => {
        position = rng.below(model.size)
        forecast.doubt(position)
        model[position] = false
      }
      else => {
        count = rng.below(forecast.hidden_ahead() + 1)
        forecast.skip(count, model.size)
        model = model[count..] + model[..count]
      }
    }

    if not model.is_empty() and rng.chance(0.7) {
      forecast.hide_front()
      model[0] = true
    }

    expect forecast.hidden_ahead() == (model.find(false) else model.size)
  }
}
