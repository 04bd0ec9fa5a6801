// Which offices are down, and until when.
import ./agenda { Tick }
import ./slip { OfficeName }

pub type Downtime = ticks(Tick) | forever

type End = at(Tick) | not_ever

pub type Outages { ends: Map<OfficeName, End> = Map(), crashes: Map<OfficeName, Int> = Map() }

pub fn Outages.new() -> Outages { Outages {} }

// If outages overlap, the office stays down until the last has ended.
pub fn Outages.begin(edit self, office: Str, now: Tick, downtime: Downtime) {
  @crashes.increment(office)
  @ends[office] = match (@ends.get(office) else End.at(now), downtime) {
    (:at(end), :ticks(ticks)) => :at(max(end, now + ticks))
    (:not_ever, _) | (_, :forever) => :not_ever
  }
}

// Returns whether the office has come back up.
pub fn Outages.end_if_due(edit self, office: Str, now: Tick) -> Bool {
  is_due = @remaining(office, now) == Downtime.ticks(0)
  if is_due { @ends.swap_remove(office) }
  is_due
}

// Returns none if the office is up.
pub fn Outages.remaining(self, office: Str, now: Tick) -> Downtime? {
  match try @ends.get(office) {
    :at(end) => :ticks(end - now)
    :not_ever => :forever
  }
}

pub fn Outages.is_down(self, office: Str) -> Bool { @ends.has(office) }
pub fn Outages.is_down_for_good(self, office: Str) -> Bool { @ends.get(office) is some(:not_ever) }
pub fn Outages.crash_count(self, office: Str) -> Int { @crashes.get(office) else 0 }
