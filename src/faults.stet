// The faults that a script injects, and the messages that they strike.
import random
import ./agenda { Tick }
import ./office { Kind, Message }
import ./outages { Downtime }
import ./slip { ApplicationName, OfficeName }

const longest_random_ticks = 20

pub type Effect =
  | refuse
  | lose
  | delay(Tick)
  | duplicate(Tick)
  | crash_before(Downtime)
  | crash_after(Downtime)

// The points in a message's life at which a fault can strike it.
pub type Stage = in_transit | on_arrival | at_decision | after_save

table stage_of(effect: Effect) -> Stage {
  :lose or :delay(_) or :duplicate(_) => :in_transit
  :crash_before(_)                    => :on_arrival
  :refuse                             => :at_decision
  :crash_after(_)                     => :after_save
}

// Which messages a fault can strike. A field that's none allows any.
pub data Filter {
  kind: Kind? = none,
  action: Text? = none,
  from: OfficeName? = none,
  to: OfficeName? = none,
  application: ApplicationName? = none,
  serial: Int? = none,
  since: Tick? = none,
  until: Tick? = none,
  times: Int? = none,
}

pub data Fault { line_number: Int, effect: Effect, filter: Filter, strikes: Int = 0 }

// Random faults of every kind, for a while.
pub data Chaos { percent: Int, until: Tick }

// A position in the script's faults.
type Place = Int

// Faults are filed under the messages that they're for, so a message never meets the others.
pub type Faults {
  scripted: List<Fault>,
  upcoming: Deque<Place>,                   // those whose `since` is yet to come, soonest first
  begun: Map<Target, Heap<Place>> = Map(),  // the others, until they're found to be over
  shapes: Set<Shape> = Set(),               // those of the targets in `begun`
  chaos: Chaos?,
  rng: random.Rng,
}

pub fn Faults.new(take scripted: List<Fault>, chaos: Chaos?, seed: Int) -> Faults {
  var places = List.filled_by(scripted.size, place => place)
  places.sort_by(place => scripted[place].since())
  Faults { scripted, upcoming: Deque.of(places), chaos, rng: random.new(seed) }
}

// Returns the effect of the first fault that applies, and counts the strike against its `times`.
// If there's none, chaos has its turn. `now` never goes back from one call to the next.
pub fn Faults.strike(edit self, stage: Stage, message: Message, now: Tick) -> Effect? {
  @begin_those_due(now)
  targets = @shapes.filter_map(shape => shape.target_for(stage, message))
  if targets.filter_map(target => @first_active(target, now)).min() is some(place) {
    @scripted[place].strikes += 1
    return @scripted[place].effect
  }

  chaos = try @chaos
  if now >= chaos.until or @rng.below(100) >= chaos.percent { return none }
  @random_effect(stage)
}

fn Faults.begin_those_due(edit self, now: Tick) {
  while @upcoming.first() is some(place) and @scripted[place].since() <= now {
    target = @scripted[place].target()
    @shapes.add(target.shape())
    @begun.get_or_insert(target, Heap()).push(place, is_earlier)
    @upcoming.pop_front()
  }
}

fn Faults.first_active(edit self, target: Target, now: Tick) -> Place? {
  edit places = try @begun.get(target)
  while places.peek() is some(place) and @scripted[place].is_over(now) { places.pop(is_earlier) }
  places.peek()
}

fn is_earlier(a: Place, b: Place) -> Bool { a < b }

fn Faults.random_effect(edit self, stage: Stage) -> Effect {
  ticks = 1 + @rng.below(longest_random_ticks)
  match stage {
    :in_transit => [Effect.lose, :delay(ticks), :duplicate(ticks)][@rng.below(3)]
    :on_arrival => :crash_before(:ticks(ticks))
    :at_decision => :refuse
    :after_save => :crash_after(:ticks(ticks))
  }
}

pub fn Faults.unused_lines(self) -> List<Int> {
  @scripted.filter(fault => fault.strikes == 0).map(fault => fault.line_number)
}

fn Fault.since(self) -> Tick { @filter.since else 0 }

fn Fault.is_over(self, now: Tick) -> Bool {
  (@filter.until is some(until) and now >= until) or @filter.times == @strikes
}

// A stage, and a filter that says nothing about time.
data Target { stage: Stage, filter: Filter }

fn Fault.target(self) -> Target {
  filter = Filter { ..@filter, since: none, until: none, times: none }
  Target { stage: stage_of(@effect), filter }
}

// Which of a message's traits a target asks about. A script seldom has more than a few shapes.
data Shape {
  stage: Stage,
  kind: Bool,
  action: Bool,
  from: Bool,
  to: Bool,
  application: Bool,
  serial: Bool,
}

fn Target.shape(self) -> Shape {
  Shape {
    stage: @stage,
    kind: @filter.kind is not none,
    action: @filter.action is not none,
    from: @filter.from is not none,
    to: @filter.to is not none,
    application: @filter.application is not none,
    serial: @filter.serial is not none,
  }
}

// The one target of this shape that the message fits, if there is one.
fn Shape.target_for(self, stage: Stage, message: Message) -> Target? {
  if stage != @stage { return none }
  var filter = Filter {}
  if @kind { filter.kind = message.kind() }
  if @action { filter.action = try action_offered(message) }
  if @from { filter.from = message.from }
  if @to { filter.to = message.to }
  if @application { filter.application = message.application() }
  if @serial { filter.serial = try message.serial() }
  Target { stage, filter }
}

fn action_offered(message: Message) -> Text? {
  :offer(slip) = message.body else return none
  :traveling(task) = slip.status() else panic("only a traveling slip is offered")
  slip.action(task)
}
