// One shift, and the record of it that the review replays. Time passes only when the helper acts.
import ./chores { Chore, Command }
import ./cook
import ./events { Event }
import ./kitchen { Kitchen, left_overs }
import ./lesson { Order, Service }
import ./sesame { Effect }
import ./things { Thing }

pub data Entry { time: Size, event: Event }

// The kitchen between two chores, when the log had `count` entries.
pub data Scene { kitchen: Kitchen, count: Size }

// A dish that went out, when the log had `count` entries.
pub data Serving { order: Order, plate: Thing, time: Size, waited: Size, count: Size }

pub type Shift {
  pub readonly service: Service,
  pub readonly kitchen: Kitchen = Kitchen {},
  pub readonly log: List<Entry> = [],
  // The interface copies the shift at each key, and these copies share their scenes.
  pub readonly scenes: List<Frozen<Scene>> = [],
  pub readonly servings: List<Serving> = [],
}

pub fn Shift.new(service: Service) -> Shift {
  var shift = Shift { service }
  shift.record(left_overs.map(thing => Event.left_over(thing)))
  shift.keep_scene()
  shift
}

pub fn Shift.is_over(self) -> Bool { @kitchen.clock >= @service.seconds() }

pub fn Shift.orders_waiting(self) -> Size { @service.orders_by(@kitchen.clock) - @kitchen.served }

pub fn Shift.effects(self) -> List<Effect> { @log.map(entry => entry.event.effect()) }

// Fails with a Refusal, and then no time passes.
pub fn Shift.act(edit self, command: Command) -> Chore {
  require not @is_over()

  chore = chores.choose(@kitchen, command)
  @record(chores.perform(edit @kitchen, chore))
  for _ in 0..chore.seconds() {
    if @is_over() { break }
    @record(cook.pass_second(edit @kitchen, @service))
  }

  @keep_scene()
  chore
}

fn Shift.keep_scene(edit self) {
  @scenes.push(Frozen.of(Scene { kitchen: @kitchen, count: @log.size }))
}

fn Shift.record(edit self, happened: [Event]) {
  time = @kitchen.clock
  for event in happened {
    @log.push(Entry { time, event })
    if event is :dished_up(_, plate) {
      number = @servings.size
      waited = time - @service.order_time(number)
      @servings.push(Serving {
        order: @service.order(number),
        plate,
        time,
        waited,
        count: @log.size,
      })
    }
  }
}
