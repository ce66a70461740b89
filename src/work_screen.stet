// The shift itself. This screen isn't given the rules, so it can't tell where the sesame is.
import extra/term_ui as ui
import extra/tui { Key, Run }
import ./chores { Command }
import ./coach { Coach }
import ./cook { Need }
import ./kitchen { Kitchen }
import ./next_line
import ./palette { run }
import ./picture { Picture }
import ./shift { Shift }
import ./words

// Only a practice shift has a coach.
pub data Work { shift: Shift, coach: Coach? = none, notice: Run = run("") }

const bindings: List<(Key, Command)> = [
  (:up, :go(:up)),
  (:left, :go(:left)),
  (:down, :go(:down)),
  (:right, :go(:right)),
  (:char('w'), :go(:up)),
  (:char('a'), :go(:left)),
  (:char('s'), :go(:down)),
  (:char('d'), :go(:right)),
  (:char(' '), :work),
  (:char('c'), :wipe),
  (:char('x'), :scrub),
  (:char('z'), :wait),
]

const tickets_shown = 5
const patience_seconds = 90

fn Work.obey(edit self, command: Command) {
  served = @shift.servings.size
  chore = @shift.act(command) catch refusal {
    @notice = run(refusal.message, palette.warning)
    return
  }

  if edit @coach is some(coach) { coach.watch(chore) }
  if @shift.servings.get(served) is some(serving) {
    @notice = run("Ding! {serving.order.dish} goes out.", palette.good)
  } else if chore is not :step(_) {
    @notice = run("You {words.chore(chore)}.")
  } else if @notice.style == palette.warning {
    @notice = run("")
  }
}

pub fn Work.show(edit self) {
  @header()
  Picture { kitchen: @shift.kitchen }.show_beside(() => @orders())

  ui.column(height: :fill, padding: (1, 0), () => {
    ui.separator()
    ui.styled_text([@notice], wraps: false)
    ui.styled_text(offers(@shift.kitchen), wraps: false)
    @guidance()
    ui.spacer()
    ui.styled_text(palette.key_row([
      ("Arrows/wasd", "walk"),
      ("z", "wait"),
      ("f", "finish early"),
      ("?", "help"),
      ("q", "quit"),
    ]))
  })

  for (key, command) in bindings {
    if not @shift.is_over() and ui.is_pressed(key) { @obey(command) }
  }
}

fn Work.guidance(self) {
  (habits, next): (Text, Text) = match @coach {
    some(coach) => (
      "Practice: {coach.habits.map(habit => habit.label).join(", ")}",
      next_line.in_practice(coach, @shift.kitchen),
    )
    none => ("", next_line.in_ordinary_shift(@shift.kitchen))
  }

  ui.label(habits, style: palette.muted)
  ui.styled_text([run("Next: ", palette.muted), run(next)])
}

fn Work.header(self) {
  now = @shift.kitchen.clock
  end = @shift.service.seconds()
  ui.row(gap: 2, padding: (1, 0), () => {
    ui.label("WHAT YOUR HANDS CARRIED", style: palette.title)
    ui.label(words.clock(now))
    ui.progress_bar(now, end, style: palette.muted)
    ui.label("{words.span(end - now)} left", style: palette.muted)
  })
}

table shout(need: Need) -> Str {
  :pan       => "I need a clean pan!"
  :plate     => "I need a plate!"
  :tidy_prep => "Wipe my PREP!"
  :tidy_pass => "Wipe the PASS!"
}

fn Work.orders(self) {
  kitchen = @shift.kitchen
  waiting = @shift.orders_waiting()
  ui.styled_text([run("ORDERS", palette.title), run("  {kitchen.served} served", palette.muted)])
  for i in 0..min(waiting, tickets_shown) { @ticket(kitchen.served + i) }
  if waiting > tickets_shown {
    ui.label("and {waiting - tickets_shown} more", style: palette.alarm)
  }

  if waiting == 0 { ui.label("All caught up.", style: palette.good) }
  ui.spacer()
  if kitchen.cooking is none {
    for need in cook.needs(kitchen) { ui.label("Cook: {shout(need)}", style: palette.warning) }
  }
}

fn Work.ticket(self, number: Size) {
  kitchen = @shift.kitchen
  order = @shift.service.order(number)
  age = kitchen.clock - @shift.service.order_time(number)
  edge = if age >= patience_seconds { palette.warning } else { palette.muted }
  note = match order.recipe {
    :sesame => run("made with sesame", palette.muted)
    :plain => run("")
    :allergy => run("SESAME ALLERGY", palette.alarm)
  }

  ui.styled_text([run("┌ ", edge), run(order.dish)], wraps: false)
  ui.styled_text([run("└ {words.span(age)} ", edge), note], wraps: false)
}

// What each key would do where she's standing.
fn offers(kitchen: Kitchen) -> List<Run> {
  var runs = List<Run>()
  for (key, command) in [("Space", Command.work), ("c", Command.wipe), ("x", Command.scrub)] {
    chore = chores.choose(kitchen, command) catch _ { continue }
    action: Text = match command {
      :wipe => "wipe"
      :scrub => "scrub with soap"
      else => words.chore(chore)
    }

    runs += [run(key, palette.key), run(" {action} "), run("{chore.seconds()}s   ", palette.muted)]
  }

  runs
}
