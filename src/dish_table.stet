// The columns that both tables of dishes begin with. Each screen adds its own after them.
import extra/term_ui as ui
import extra/tui { Run }
import ./palette { run }
import ./shift { Serving }
import ./words

type Column = time | dish | guest

pub fn headings(dish_width: ui.Length) -> List<ui.TableColumn> {
  Column.all.map(column => match column {
    :time => ui.TableColumn { title: "Time", width: :fixed(9) }
    :dish => ui.TableColumn { title: "Dish", width: dish_width }
    :guest => ui.TableColumn { title: "Guest", width: :fixed(9) }
  })
}

// Draws the cell at this position in a dish's row.
pub fn show_cell<Own>(
  serving: Serving,
  position: Size,
  own_columns: [Own],
  own_cell: fn(Own) -> List<Run>,
) {
  runs: List<Run> = match Column.all.get(position) {
    some(:time) => [run(words.clock(serving.time))]
    some(:dish) => [run(serving.order.dish)]
    some(:guest) => [run(if serving.order.recipe is :allergy { "allergic" } else { "" })]
    none => own_cell(own_columns[position - Column.all.size])
  }

  ui.styled_text(runs, wraps: false)
}
