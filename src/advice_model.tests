// Takes the screen at its word: reads each suggestion off it, does just what it says, and sees
// whether the plate stays clean, along with those that were clean already.
import ./chores
import ./events { Event }
import ./floor { Spot, Station }
import ./kitchen { Kitchen }
import ./lesson
import ./sesame { Effect }
import ./shift { Scene, Serving, Shift }
import ./words
import ./testing/players { after_round, down }
import ./testing/rounds { Errand, careless, nearly_careful, way_until, with_detours, work }
import ./testing/screens { FixRow, suggestions_on }

// What a helper would take the words to mean.
fn meaning(advice: Str) -> List<Effect> {
  match advice {
    "wash your hands" => [:clean(:hands, :soap)]
    "change your cloth" => [:fresh_cloth]
    "wash hands and red tray" => [:clean(:hands, :soap), :clean(:tray(:red), :soap)]
    "wash hands and blue tray" => [:clean(:hands, :soap), :clean(:tray(:blue), :soap)]
    "scrub the prep counter" => [:clean(:counter(:prep), :soap)]
    "scrub the pass counter" => [:clean(:counter(:pass), :soap)]
    "scrub the storeroom door" => [:clean(:handle(:storeroom), :soap)]
    "scrub the dining room door" => [:clean(:handle(:dining_room), :soap)]
    "scrub the washer handle" => [:clean(:handle(:washer), :soap)]
    else => panic("she can't follow '{advice}'")
  }
}

fn FixRow.scene(self, worked: Shift) -> Frozen<Scene> {
  worked.scenes.first_where(scene => words.clock(scene.kitchen.clock) == @clock)
    else panic("she was busy at {@clock}")
}

// The first place in the log where she could act, at the row's time.
fn FixRow.earliest(self, worked: Shift) -> Size { @scene(worked).count }

fn FixRow.names(self, event: Event) -> Bool {
  if event is :slid_over_pass(plate) { return @landmark == "the cook served {words.name(plate)}" }

  words.event(event).lower_ascii() == "{@landmark}."
}

// Whether she can do what the row says from this spot.
fn FixRow.is_done_at(self, spot: Spot) -> Bool {
  match meaning(@advice)[0] {
    :clean(:hands, _) => spot.within_reach() == some(:station(:sink))
    :clean(surface, _) => spot.within_reach()?.surface() == some(surface)
    else => spot.within_reach() == some(:station(:linen))
  }
}

// Takes her there by the keys, and returns what happens on the way.
fn walk(edit kitchen: Kitchen, is_there: fn(Spot) -> Bool) -> List<Event> {
  var happened = List<Event>()
  for step in way_until(kitchen.spot, is_there) {
    chore = chores.choose(kitchen, step)
    happened += chores.perform(edit kitchen, chore)
    kitchen.clock += chore.seconds()
  }

  happened
}

// All that she touches and cleans, from where she stands at the row's time until she's back there.
fn FixRow.effects(self, worked: Shift) -> List<Effect> {
  var kitchen = copy @scene(worked).kitchen
  start = kitchen.spot
  there = walk(edit kitchen, spot => @is_done_at(spot))

  // She has to be able to get there first. Her own next chore can wait for her, unless it's to open
  // a door that's in her way, but the cook won't.
  expect not there.any(event => @names(event))
  if @landmark.starts_with("the cook") { expect kitchen.clock < worked.log[@latest(worked)].time }

  back = walk(edit kitchen, spot => spot == start)
  there.map(event => event.effect()) + meaning(@advice) + back.map(event => event.effect())
}

// The last place, if she puts it off until just before what the row names.
fn FixRow.latest(self, worked: Shift) -> Size {
  start = @earliest(worked)
  wait =
    worked.log[start..].find_where(entry => @names(entry.event)) else panic("{@landmark}? Never.")

  // A wipe begins when she grips the cloth.
  if worked.log[start + wait].event is :wiped(_) { start + wait - 1 } else { start + wait }
}

fn specks_after(
  worked: Shift,
  serving: Serving,
  rows: [FixRow],
  place: fn(FixRow) -> Size,
) -> Size {
  var effects = List<Effect>()
  places = rows.map(row => place(row))
  for index, effect in worked.effects()[..serving.count] {
    for i, row in rows {
      if places[i] == index { effects += row.effects(worked) }
    }

    effects.push(effect)
  }

  sesame.replay(lesson.standard.rules, effects).on(serving.plate)
}

// Returns all the advice that was given.
fn follow_all_advice(round: [Errand], plates: Size) -> List<FixRow> {
  worked = work(round)
  var player = after_round(round), followed = List<FixRow>()
  player.enlarge()
  were_clean = worked.servings.filter(serving => specks_after(worked, serving, [], _ => 0) == 0)
  for dish, serving in worked.servings.first_items(plates) {
    is_affected =
      serving.order.recipe is not :sesame and specks_after(worked, serving, [], _ => 0) > 0
    suggestions = suggestions_on(player.open_rewind(dish))
    expect suggestions.is_empty() != is_affected
    for number, rows in suggestions {
      expect specks_after(worked, serving, rows, row => row.earliest(worked)) == 0
      expect specks_after(worked, serving, rows, row => row.latest(worked)) == 0
      expect were_clean.all(
        other => specks_after(worked, other, rows, row => row.earliest(worked)) == 0
      )
      followed += rows

      screen = player.press("")
      expect screen.contains("FIX {number + 1} OF {suggestions.size}")
      expect screen.contains(
        if rows.size == 1 { "this one change" } else { "these {rows.size} changes" }
      )
      _ = player.press(down.repeat(rows.size))
    }

    if is_affected { _ = player.press("\x1b") }
  }

  followed
}

test "doing what the screen says keeps each plate clean" {
  expect follow_all_advice(each(careless, nearly_careful), plates: 12).size > 12
}

test "doing what the screen says works on any round" (detours: List<(u8, Errand)>) {
  set_time_limit(120s)
  _ = follow_all_advice(with_detours(detours), plates: 4)
}

// Walks to the place for it, does it, and walks back, all by the keys.
fn FixRow.carry_out(self, edit worked: Shift) {
  start = worked.kitchen.spot
  for step in way_until(start, spot => @is_done_at(spot)) { _ = worked.act(step) }
  _ = worked.act(if @advice.starts_with("scrub") { :scrub } else { :work })
  for step in way_until(worked.kitchen.spot, spot => spot == start) { _ = worked.act(step) }
}

// For each suggestion about this dish, she works the shift again with the same keys, and breaks off
// to do as it says. Returns the specks that the dish then has.
fn specks_on_second_tries(round: [Errand], dish: Size) -> List<Size> {
  var player = after_round(round), amounts = List<Size>()
  player.enlarge()
  scenes = work(round).scenes
  for rows in suggestions_on(player.open_rewind(dish)) {
    var again = Shift.new(lesson.standard.service)
    for index, command in rounds.commands_to_repeat(round) {
      if again.servings.size > dish { break }
      for row in rows {
        if row.clock == words.clock(scenes[index].kitchen.clock) { row.carry_out(edit again) }
      }

      _ = again.act(command) catch _ { continue }
    }

    amounts.push(specks_after(again, again.servings[dish], [], _ => 0))
  }

  amounts
}

test "a fresh cloth still helps when she has to open the storeroom door to fetch it" {
  expect specks_on_second_tries(careless, dish: 2) == [0, 0]
}

// She wipes both counters with one cloth, and is idling at this station when the soup goes out.
fn wipe_and_idle_at(station: Station) -> List<Errand> {
  List<Errand>.filled(3, (:gel, :wait))
    + [(:prep, :wipe), (:pass, :wipe)]
    + List<Errand>.filled(8, (station, :wait))
}

test "a scrub still helps when she has to cross the kitchen to reach the counter" {
  expect specks_on_second_tries(wipe_and_idle_at(:gel), dish: 1) == [0, 0, 0]
}

test "doing what the screen says works wherever she is when the cook serves" {
  expect not follow_all_advice(wipe_and_idle_at(each(Station.all)), plates: 2).is_empty()
}
