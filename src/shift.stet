// One shift, and the record of it that the review replays. Time passes only when the helper acts.
import ./chores { Chore, Command }
import ./cook
import ./events { Event }
import ./kitchen { Kitchen, left_overs }
import ./lesson { Order, Service }
import ./sesame { Effect }
import ./things { Thing }

pub data Entry { time: Size, event: Event }

// The kitchen between two chores, when the log had `count` entries. Only the first scene has no
// chore before it.
pub data Scene { kitchen: Kitchen, count: Size, last_chore: Chore? }

// A dish that went out, when the log had `count` entries.
pub data Serving { order: Order, plate: Thing, time: Size, waited: Size, count: Size }

pub type Shift {
  pub readonly service: Service,
  pub readonly kitchen: Kitchen = Kitchen {},
  pub readonly log: List<Entry> = [],
  // The interface copies the shift at each key, and these copies share their scenes.
  pub readonly scenes: List<Frozen<Scene>> = [],
  pub readonly servings: List<Serving> = [],
}
  // An earlier entry never has a later time, so a chain that's in the log's order is in time order.
  claim is_in_time_order(@log) and every entry in @log { entry.time <= @kitchen.clock }

  // Each dish that went out has one serving, which ends just as the food reaches the plate.
  claim @servings.size == @log.count(entry => entry.event is :dished_up(_, _))
  claim every i in 1..@servings.size { @servings[i - 1].count < @servings[i].count }
  claim every number, serving in @servings {
    is_logged(@log, serving) and serving.order == @service.order(number)
  }

pub spec fn is_in_time_order(log: [Entry]) -> Bool {
  every later in 0..log.size {
    every earlier in 0..later { log[earlier].time <= log[later].time }
  }
}

pub spec fn is_logged(log: [Entry], serving: Serving) -> Bool {
  0 < serving.count <= log.size
    and log[serving.count - 1].time == serving.time
    and log[serving.count - 1].event is :dished_up(_, plate)
    and plate == serving.plate
}

pub fn Shift.new(service: Service) -> Shift {
  var shift = Shift { service }
  shift.record(left_overs.map(thing => Event.left_over(thing)))
  shift.keep_scene(none)
  shift
}

pub fn Shift.is_over(self) -> Bool { @kitchen.clock >= @service.seconds() }

pub fn Shift.orders_waiting(self) -> Size { @service.orders_by(@kitchen.clock) - @kitchen.served }

pub fn Shift.effects(self) -> List<Effect> { @log.map(entry => entry.event.effect()) }

spec fn is_accounted_for(event: Event, chore: Chore) -> Bool {
  match event {
    :washed(_) | :changed_cloth => chore is :remedy(remedy) and remedy.events().has(event)
    :used_gel => chore is :use_gel
    :left_over(_) => false
    else => true
  }
}

// Fails with a Refusal, and then no time passes.
pub fn Shift.act(edit self, command: Command) -> Chore {
  require not @is_over()

  claim if fails { identical(self, old self) }
  claim (old @log).is_prefix_of(@log)
  claim if succeeds and result is :remedy(remedy) { chores.is_free_for(old @kitchen, remedy) }

  // Apart from the washer, nothing cleans but the chore that she chose.
  claim if succeeds {
    every entry in @log[(old @log).size..] { is_accounted_for(entry.event, result) }
  }

  chore = chores.choose(@kitchen, command)
  @record(chores.perform(edit @kitchen, chore))
  for _ in 0..chore.seconds() {
    if @is_over() { break }
    @record(cook.pass_second(edit @kitchen, @service))
  }

  @keep_scene(chore)
  chore
}

fn Shift.keep_scene(edit self, last_chore: Chore?) {
  @scenes.push(Frozen.of(Scene { kitchen: @kitchen, count: @log.size, last_chore }))
}

fn Shift.record(edit self, happened: [Event]) {
  claim @log == old @log + happened.map(event => Entry { time: @kitchen.clock, event })

  time = @kitchen.clock
  for event in happened {
    @log.push(Entry { time, event })
    if event is :dished_up(_, plate) {
      number = @servings.size
      waited = time - @service.order_time(number)
      @servings.push(Serving {
        order: @service.order(number),
        plate,
        time,
        waited,
        count: @log.size,
      })
    }
  }
}
