// The faults that a script injects, and the messages that they strike.
import random
import ./office { Kind, Message }
import ./outages { Downtime }
import ./script { Tick }
import ./slip { ApplicationName, OfficeName }

const longest_random_ticks = 20

pub type Effect =
  | refuse
  | lose
  | delay(Tick)
  | duplicate(Tick)
  | crash_before(Downtime)
  | crash_after(Downtime)

// The points in a message's life at which a fault can strike it.
pub type Stage = in_transit | on_arrival | at_decision | after_save

table stage_of(effect: Effect) -> Stage {
  :lose or :delay(_) or :duplicate(_) => :in_transit
  :crash_before(_)                    => :on_arrival
  :refuse                             => :at_decision
  :crash_after(_)                     => :after_save
}

// Which messages a fault can strike. A field that's none allows any.
pub data Filter {
  kind: Kind? = none,
  action: Text? = none,
  from: OfficeName? = none,
  to: OfficeName? = none,
  application: ApplicationName? = none,
  serial: Int? = none,
  since: Tick? = none,
  until: Tick? = none,
  times: Int? = none,
}

pub data Fault { line_number: Int, effect: Effect, filter: Filter, strikes: Int = 0 }

// Random faults of every kind, for a while.
pub data Chaos { percent: Int, until: Tick }

pub type Faults { scripted: List<Fault>, chaos: Chaos?, rng: random.Rng }

pub fn Faults.new(take scripted: List<Fault>, chaos: Chaos?, seed: Int) -> Faults {
  Faults { scripted, chaos, rng: random.new(seed) }
}

// Returns the effect of the first fault that applies, and counts the strike against its `times`.
// If there's none, chaos has its turn.
pub fn Faults.strike(edit self, stage: Stage, message: Message, now: Tick) -> Effect? {
  for edit fault in @scripted {
    if stage_of(fault.effect) == stage and fault.is_active(now) and fault.filter.allows(message) {
      fault.strikes += 1
      return fault.effect
    }
  }

  chaos = try @chaos
  if now >= chaos.until or @rng.below(100) >= chaos.percent { return none }
  @random_effect(stage)
}

fn Faults.random_effect(edit self, stage: Stage) -> Effect {
  ticks = 1 + @rng.below(longest_random_ticks)
  match stage {
    :in_transit => [Effect.lose, :delay(ticks), :duplicate(ticks)][@rng.below(3)]
    :on_arrival => :crash_before(:ticks(ticks))
    :at_decision => :refuse
    :after_save => :crash_after(:ticks(ticks))
  }
}

pub fn Faults.unused_lines(self) -> List<Int> {
  @scripted.filter(fault => fault.strikes == 0).map(fault => fault.line_number)
}

fn Fault.is_active(self, now: Tick) -> Bool {
  if @filter.since is some(since) and now < since { return false }
  if @filter.until is some(until) and now >= until { return false }
  @filter.times != @strikes
}

fn Filter.allows(self, message: Message) -> Bool {
  if @kind is some(kind) and kind != message.kind() { return false }
  if @from is some(from) and from != message.from { return false }
  if @to is some(to) and to != message.to { return false }
  if @application is some(name) and name != message.offer().application { return false }
  if @serial is some(serial) and serial != message.offer().serial { return false }
  action = @action else return true
  message.body is :offer(slip) and slip.status() is :traveling(task) and slip.action(task) == action
}
