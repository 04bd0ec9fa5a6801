// Which of one office's coming turns are known to be hidden. backlogs.stet says what that means.
//
// An outbox is a queue, so a request that joins it is already sure of the number of its next turn.
// The forecast goes by those numbers, so it needn't be told of new requests, and it only has to
// list the turns that may not be hidden.

// An office's turns are numbered from 0, through all its backlogs.
type Turn = Int

pub type Forecast {
  front: Turn = 0,               // the turn of the request at the front of the outbox
  horizon: Turn = 0,             // no turn from this one on is known to be hidden
  to_play: Heap<Turn> = Heap(),  // nor are these, but all the others before the horizon are
}

fn is_sooner(a: Turn, b: Turn) -> Bool { a < b }

pub fn Forecast.new() -> Forecast { Forecast {} }

// How many turns come before the first that may not be hidden.
pub fn Forecast.hidden_ahead(self) -> Int { (@to_play.peek() else @horizon) - @front }

// The request at the front has been found to be hidden.
pub fn Forecast.hide_front(edit self) {
  @horizon = max(@horizon, @front + 1)
  while @to_play.peek() == @front { @to_play.pop(is_sooner) }
}

// The request at this position in the outbox may no longer be hidden.
pub fn Forecast.doubt(edit self, position: Size) {
  if @front + position < @horizon { @to_play.push(@front + position, is_sooner) }
}

// The request at the front has left. If it joins the back again, it's like a new one.
pub fn Forecast.play_front(edit self) {
  @hide_front()
  @front += 1
}

// The first `count` requests have gone to the back, where they're still hidden.
pub fn Forecast.skip(edit self, count: Size, outbox_size: Size) {
  require count <= @hidden_ahead()

  back = @front + outbox_size
  for turn in @horizon..back { @to_play.push(turn, is_sooner) }
  @horizon = back + count
  @front += count
}
