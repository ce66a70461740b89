// The four habits, and when each is missed. They go only by what the helper can see.
import ./chores { Chore }
import ./events { Remedy }
import ./kitchen { Kitchen }
import ./shift { Scene }

pub table Habit      | number: Size | label: Str              | title: Str {
  wash_for_dishes    | 1            | "wash for clean dishes" | "Wash before taking clean dishes"
  wash_for_storeroom | 2            | "wash for storeroom"    | "Wash before entering the storeroom"
  wipe_pass_cleanly  | 3            | "careful wipe"          | "Wipe the pass with washed hands and a fresh cloth"
  scrub_pass         | 4            | "scrub pass"            | "Scrub the pass instead of wiping it"
}

// Each set, including none, with its habits in order.
pub const all_sets: List<List<Habit>> = List.filled_by(
  1 << Habit.all.size,
  bits => Habit.all.filter(habit => (bits >> Int(habit)) % 2 == 1),
)

expect Set.of(all_sets).size == 16

// What she knows about her hands and her cloth, whatever is really on them.
pub data Hygiene { has_washed_hands: Bool = true, has_fresh_cloth: Bool = true }

// Washed hands may touch only clean dishes and the storeroom door.
fn soils_hands(chore: Chore) -> Bool {
  match chore {
    :open_door(_, door) => door is not :storeroom
    :pick_up(station) => station is not :clean_side
    :put_down(station) => station is :dirty_side
    :take_tray(_) | :return_tray(_) | :start_washer | :open_washer | :wipe(_) => true
    :step(_) | :use_gel | :remedy(_) | :wait => false
  }
}

pub fn Hygiene.after(self, chore: Chore) -> Hygiene {
  Hygiene {
    has_washed_hands: chore is :remedy(:wash_hands | :wash_tray(_))
      or @has_washed_hands and not soils_hands(chore),
    has_fresh_cloth: chore is :remedy(:change_cloth) or @has_fresh_cloth and chore is not :wipe(_),
  }
}

// `kitchen` is as it was when she began the chore.
pub fn Hygiene.misses(self, habit: Habit, kitchen: Kitchen, chore: Chore) -> Bool {
  match (habit, chore) {
    (:wash_for_dishes, :pick_up(:clean_side)) => @needs_wash(kitchen)

    // The kitchen is to the left of that door.
    (:wash_for_storeroom, :open_door(door, :storeroom)) =>
      kitchen.spot.x < door.x and @needs_wash(kitchen)
    (:wipe_pass_cleanly, :wipe(:counter(:pass))) => not (@has_washed_hands and @has_fresh_cloth)
    (:scrub_pass, :wipe(:counter(:pass))) => true
    else => false
  }
}

fn Hygiene.needs_wash(self, kitchen: Kitchen) -> Bool {
  not @has_washed_hands and not kitchen.has_dish_in(:carried)
}

pub const scrub = Remedy.scrub(:counter(:pass))

// What these habits would have her do first, in order. A scrub takes the chore's place.
pub fn Hygiene.steps_for(self, habits: [Habit], kitchen: Kitchen, chore: Chore) -> List<Remedy> {
  // A step is added at each miss of one of these habits, and nowhere else.
  claim result.is_empty() == every habit in habits { not @misses(habit, kitchen, chore) }

  // She isn't made to wash hands that are washed, or to change a cloth that's fresh.
  claim every step in result {
    match step {
      :wash_hands => not @has_washed_hands and kitchen.tray is none
      :wash_tray(tray) => not @has_washed_hands and kitchen.tray == some(tray)
      :change_cloth => not @has_fresh_cloth and habits.has(:wipe_pass_cleanly)
      :scrub(_) => result == [scrub] and habits.has(:scrub_pass)
    }
  }

  if not habits.any(habit => @misses(habit, kitchen, chore)) { return [] }
  if chore is :wipe(_) and habits.has(:scrub_pass) { return [scrub] }

  var steps = List<Remedy>()
  if not @has_washed_hands {
    steps.push(if kitchen.tray is some(tray) { :wash_tray(tray) } else { :wash_hands })
  }

  if chore is :wipe(_) and not @has_fresh_cloth { steps.push(:change_cloth) }
  steps
}

// The steps that each miss lacked, by the place in the log where its chore begins.
pub type Misses = Map<Size, List<Remedy>>

// Goes through a shift as if she'd had these habits, so one miss's wash can prevent later ones.
pub fn find_misses(scenes: [Frozen<Scene>], habits: [Habit]) -> Misses {
  var hygiene = Hygiene {}, found: Misses = Map()
  for index in 1..scenes.size {
    before = scenes[index - 1]
    chore = scenes[index].last_chore else panic("a chore leads to each later scene")
    steps = hygiene.steps_for(habits, before.kitchen, chore)
    for step in steps { hygiene = hygiene.after(:remedy(step)) }
    if not steps.has(scrub) { hygiene = hygiene.after(chore) }
    if not steps.is_empty() { found[before.count] = steps }
  }

  found
}

pub fn count_misses(scenes: [Frozen<Scene>], habit: Habit) -> Size {
  find_misses(scenes, [habit]).size
}
