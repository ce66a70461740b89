// A shift's log, told again as if she'd had some habits. The time that they take is left out.
import ./events { Remedy, with_its_walk }
import ./habits { Habit, Misses, find_misses }
import ./sesame { Effect }
import ./shift { Entry, Shift }
import ./things { Handle }

pub type Rerun {
  pub readonly habits: List<Habit>,
  pub readonly misses: Misses,
  pub readonly effects: List<Effect>,
  // After the log's first n entries, the rerun has had `counts[n]` effects.
  pub readonly counts: List<Size>,
}

spec fn done_for(steps: [Remedy], count: Int) -> [Effect] {
  if count <= 0 or count > steps.size { return [] }
  step = steps[count - 1]
  door: Handle? = if step is :change_cloth { :storeroom } else { none }
  done_for(steps, count - 1) + with_its_walk(step, door)
}

// The log's first `count` entries, in order, with each miss's steps just before it. Only a wipe of
// the pass is ever left out, and only for the habit of scrubbing it.
pub spec fn retold(log: [Entry], habits: [Habit], misses: Misses, count: Int) -> [Effect] {
  if count <= 0 or count > log.size { return [] }
  index = count - 1
  earlier = retold(log, habits, misses, index)
  begun = if misses.get(index) is some(steps) {
    earlier + done_for(steps, steps.size)
  } else {
    earlier
  }

  if habits.has(:scrub_pass) and is_part_of_pass_wipe(log, index) { return begun }
  begun + [log[index].event.effect()]
}

pub fn Rerun.new(shift: Shift, habits: [Habit]) -> Rerun {
  claim result.habits == habits and identical(result.misses, find_misses(shift.scenes, habits))
  claim result.effects == retold(shift.log, habits, result.misses, shift.log.size)
  claim result.counts.size == shift.log.size + 1 and every n, count in result.counts {
    count == retold(shift.log, habits, result.misses, n).size
  }

  misses = find_misses(shift.scenes, habits)
  var effects = List<Effect>(), counts: List<Size> = [0]
  for index, entry in shift.log {
    if misses.get(index) is some(steps) { effects += effects_of(steps) }
    if not (habits.has(:scrub_pass) and is_part_of_pass_wipe(shift.log, index)) {
      effects.push(entry.event.effect())
    }

    counts.push(effects.size)
  }

  Rerun { habits, misses, effects, counts }
}

// Only the linen is behind a door, since each step starts from the main kitchen.
fn effects_of(steps: [Remedy]) -> List<Effect> {
  claim result == done_for(steps, steps.size)

  var all = List<Effect>()
  for step in steps {
    all += step.effects(if step is :change_cloth { :storeroom } else { none })
  }

  all
}

// A wipe is logged between two grips of the cloth.
fn is_part_of_pass_wipe(log: [Entry], index: Size) -> Bool {
  if log[index].event is not :gripped_cloth { return wipes_pass(log, index) }
  wipes_pass(log, index - 1) or wipes_pass(log, index + 1)
}

fn wipes_pass(log: [Entry], index: Int) -> Bool {
  log.get(index) is some(entry) and entry.event is :wiped(:counter(:pass))
}
