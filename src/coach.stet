// Plans a practice shift, one chore at a time, from what the helper can see.
//
// She keeps one tray, and takes it around one loop: STOVE, RETURNS, DIRTY, WASHER, CLEAN, PASS and
// RACK. The plan never looks at where she stands, so it doesn't change just because she walks.
import ./chores { Chore, carries_no_dish }
import ./habits { Habit, Hygiene }
import ./kitchen { Kitchen, max_mess }

pub data Coach { habits: List<Habit>, hygiene: Hygiene = Hygiene {} }

pub fn Coach.watch(edit self, chore: Chore) { @hygiene = @hygiene.after(chore) }

// What to do now. If it's a habit's step, `job` is the chore that would have missed the habit.
pub data Prompt { chore: Chore, job: Chore? = none }

pub fn Coach.prompt(self, kitchen: Kitchen) -> Prompt {
  // She's never sent to do what a ticked habit is there to prevent.
  spec is_washed = @hygiene.has_washed_hands
  claim match result.chore {
    :pick_up(:clean_side) => is_washed or not @habits.has(:wash_for_dishes)
    :wipe(:counter(:pass)) => not @habits.has(:scrub_pass)
      and (is_washed and @hygiene.has_fresh_cloth or not @habits.has(:wipe_pass_cleanly))
    else => true
  }

  // She's sent into the storeroom only with washed hands, or with dishes to put away.
  claim if result.chore is :remedy(:change_cloth) { is_washed }
  claim if result.chore is :put_down(:rack) { not carries_no_dish(kitchen) }

  // A habit's step is one that her hands are free for.
  claim if result.chore is :remedy(remedy) { chores.is_free_for(kitchen, remedy) }

  job = @next_job(kitchen)
  step = @hygiene.steps_for(@habits, kitchen, job).first() else return Prompt { chore: job }
  Prompt { chore: :remedy(step), job }
}

const wipe_pass = Chore.wipe(:counter(:pass))

// A counter with this much mess would probably stop the cook before her next time around.
const some_mess = 2

fn Coach.next_job(self, kitchen: Kitchen) -> Chore {
  if kitchen.has_dish_in(:carried) { return job_with_load(kitchen) }
  if kitchen.tray is none { return :take_tray(:red) }
  if kitchen.has_dish_in(:at(:clean_side)) { return :pick_up(:clean_side) }
  if kitchen.washer is :empty and kitchen.has_dish_in(:at(:dirty_side)) { return :start_washer }
  if kitchen.mess(:pass) >= some_mess and @is_good_time_for_pass(kitchen) { return wipe_pass }
  if is_time_for_prep(kitchen) { return :wipe(:counter(:prep)) }

  // She sees a load through first, so that one wash serves for its dishes and then for the pass.
  if kitchen.washer is :finished { return :open_washer }
  if kitchen.washer is :running(_) { return :wait }
  if kitchen.mess(:pass) >= max_mess { return wipe_pass }
  if kitchen.has_dish_in(:at(:stove)) { return :pick_up(:stove) }
  if kitchen.has_dish_in(:at(:hatch)) { return :pick_up(:hatch) }
  :wait
}

// A wipe shares the wash for the dishes, if she has that habit. Any other slow step fits into the
// wait for the washer.
fn Coach.is_good_time_for_pass(self, kitchen: Kitchen) -> Bool {
  is_waiting = kitchen.washer is :running(_)
  if @habits.has(:scrub_pass) { return is_waiting }
  if @hygiene.has_washed_hands or not @habits.has(:wipe_pass_cleanly) { return true }
  is_waiting and not @habits.has(:wash_for_dishes)
}

// It's done early while the washer runs, or just after the pass, which is beside it.
fn is_time_for_prep(kitchen: Kitchen) -> Bool {
  is_handy = kitchen.washer is :running(_) or kitchen.mess(:pass) == 0
  kitchen.mess(:prep) >= if is_handy { some_mess } else { max_mess }
}

fn job_with_load(kitchen: Kitchen) -> Chore {
  load = kitchen.dishes_in(:carried)
  has_plate = load.any(dish => dish.thing is :plate(_))
  if load.all(dish => not dish.is_dirty) {
    return :put_down(if has_plate { :pass } else { :rack })
  }

  // Once she has plates, she doesn't turn back for one more.
  if not has_plate and chores.has_room(kitchen) and kitchen.has_dish_in(:at(:hatch)) {
    return :pick_up(:hatch)
  }

  :put_down(:dirty_side)
}
