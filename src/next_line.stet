// The words of the "Next:" line, in an ordinary shift and in practice. Only the place to go to is
// in capitals.
import ./chores { Chore }
import ./coach { Coach, Prompt }
import ./cook
import ./kitchen { Kitchen }

pub fn in_ordinary_shift(kitchen: Kitchen) -> Str {
  match ordinary_job(kitchen) {
    :pick_up(:stove) => "clear the pans from the STOVE. A tray holds more than your hands."
    :pick_up(:clean_side) => "put away the dishes on the CLEAN side."
    :wipe(:counter(:prep)) => "wipe the PREP counter."
    :wipe(_) => "wipe the PASS."
    :wait => "nothing's urgent."
    job => in_either(job)
  }
}

pub fn in_practice(coach: Coach, kitchen: Kitchen) -> Text {
  Prompt { chore, job } = coach.prompt(kitchen)
  reason: Str = if job is some(:wipe(_)) { "wipe the pass" } else { "take clean dishes" }
  match chore {
    :take_tray(tray) => "take the {tray.name.upper_ascii()} tray, and keep it with you."
    :pick_up(:stove) => "clear the pans from the STOVE."
    :pick_up(:clean_side) => "take the dishes from the CLEAN side."
    :wipe(:counter(:prep)) => "wipe the PREP counter (c)."
    :wipe(_) => "wipe the PASS (c)."
    :remedy(:scrub(_)) => "scrub the PASS (x)."
    :remedy(:change_cloth) => "get a fresh cloth from the LINEN, before you {reason}."
    :remedy(_) => "wash your hands and tray at the SINK, before you {reason}."
    :wait if kitchen.washer is :running(_) => "wait (z) by the WASHER until it stops."
    :wait => "nothing's urgent, so wait (z)."
    else => in_either(chore)
  }
}

fn in_either(job: Chore) -> Str {
  match job {
    :pick_up(:hatch) => "fetch the plates from RETURNS, through the door [+]."
    :put_down(:rack) => "take the clean pans through the door [+] to the RACK."
    :put_down(:pass) => "set the clean plates out on the PASS."
    :put_down(:dirty_side) => "stack these on the DIRTY side of the washer."
    :start_washer => "start the WASHER."
    :open_washer => "open the WASHER."
    else => panic("that's never a job")
  }
}

// With no coach, the line just keeps the dishes moving. Hygiene is for the helper to judge.
fn ordinary_job(kitchen: Kitchen) -> Chore {
  if kitchen.dishes_in(:carried).first() is some(dish) {
    return :put_down(chores.destination(dish))
  }

  needs = cook.needs(kitchen)
  if needs.has(:tidy_prep) { return :wipe(:counter(:prep)) }
  if needs.has(:tidy_pass) { return :wipe(:counter(:pass)) }
  if kitchen.has_dish_in(:at(:clean_side)) { return :pick_up(:clean_side) }
  if kitchen.washer is :finished { return :open_washer }
  if kitchen.washer is :empty and kitchen.has_dish_in(:at(:dirty_side)) { return :start_washer }
  if kitchen.has_dish_in(:at(:stove)) { return :pick_up(:stove) }
  if kitchen.has_dish_in(:at(:hatch)) { return :pick_up(:hatch) }
  :wait
}
