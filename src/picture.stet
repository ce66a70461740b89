// Draws the kitchen from above, with a row below it for what the helper has on her.
import extra/term_ui as ui
import extra/tui { Color, Frame, Style }
import ./floor { Spot, Station }
import ./kitchen { Dish, Kitchen, max_mess }
import ./palette
import ./sesame { Levels }
import ./things { Counter, Thing, Tray }
import ./words

const tile_width = 3
const columns = floor.width * tile_width
const rows = floor.height + 1

const ground = Style { color: :numbered(239), background: :numbered(234) }
const footprint = Style { ..ground, color: palette.followed.color }
const wall = Style { color: :numbered(60), background: :numbered(60) }
const steel = Style { color: :numbered(252), background: :numbered(238) }
const grease = Color.numbered(137)

// The guests sit behind this stretch of wall.
const tables = Spot { x: 14, y: 6 }

table tray_color(tray: Tray) -> Color {
  :red  => :numbered(174)
  :blue => :numbered(75)
}

// Only a replay has more than the kitchen to show.
pub data Picture {
  kitchen: read Kitchen,
  levels: Levels = Levels.new(),
  followed: Thing? = none,
  trail: List<Spot> = [],
}

pub fn Picture.show_beside(self, side_panel: fn()) {
  ui.row(height: :fixed(rows), gap: 1, () => {
    ui.canvas(width: :fixed(columns), (edit frame) => @draw(edit frame))
    ui.column(width: :fill, side_panel)
  })
}

pub fn Picture.draw(self, edit frame: Frame) {
  for spot in floor.spots {
    match spot.tile() {
      :open if @trail.has(spot) => put(edit frame, spot, " • ", footprint)
      :open => put(edit frame, spot, " · ", ground)
      :wall => put(edit frame, spot, "███", wall)
      :door(handle) => put(edit frame, spot, "[+]", @style(:handle(handle), steel))
      :station(_) => put(edit frame, spot, "   ", steel)
    }
  }

  for station in Station.all { @draw_station(edit frame, station) }
  put(edit frame, tables, " TABLES  ", steel)
  put(edit frame, tables.toward(:down), "         ", steel)
  put(edit frame, tables.toward(:down), " ", steel)
  @append_dishes(edit frame, @kitchen.dishes.filter(dish => dish.place is :at_table(_)), steel)
  @draw_helper(edit frame)
  @draw_belongings(edit frame)
}

fn put(edit frame: Frame, spot: Spot, text: Str, style: Style) {
  frame.put(spot.x * tile_width, spot.y, text, style)
}

fn Picture.style(self, thing: Thing, usual: Style) -> Style {
  if @followed == some(thing) { return palette.followed }
  if @levels.on(thing) > 0 { return palette.heat(@levels.on(thing)) }
  if thing is :tray(tray) { Style { ..usual, color: tray_color(tray) } } else { usual }
}

fn Picture.draw_station(self, edit frame: Frame, station: Station) {
  corner = floor.spots.first_where(spot => spot.tile() == :station(station))
    else panic("every station is on the plan")
  put(edit frame, corner, " {station.label}", Style { ..steel, bold: true })
  inside = corner.toward(:down)
  match station {
    :stove => {
      @draw_dishes(edit frame, inside, @kitchen.dishes_in(:with_cook))
      if @kitchen.cooking is not none { frame.append(" sizzle", steel) }
      @draw_dishes(edit frame, inside.toward(:down), @kitchen.dishes_in(:at(:stove)))
    }
    :rack | :hatch => @draw_dishes(edit frame, inside, @kitchen.dishes_in(:at(station)))
    :clean_side | :dirty_side => {
      here = @kitchen.dishes_in(:at(station))
      @draw_dishes(edit frame, inside, here.filter(dish => dish.thing is :pan(_)))
      @draw_dishes(edit frame, inside.toward(:down), here.filter(dish => dish.thing is :plate(_)))
    }
    :prep => @draw_counter(edit frame, inside.toward(:down), :prep)
    :pass => {
      @draw_dishes(edit frame, inside, @kitchen.dishes_in(:at(:pass)))
      @draw_counter(edit frame, inside.toward(:down), :pass)
    }
    :red_stand => @draw_stand(edit frame, inside, :red)
    :blue_stand => @draw_stand(edit frame, inside, :blue)
    :washer => @draw_washer(edit frame, inside)
    :sink => put(edit frame, inside, " soap", steel)
    :gel => put(edit frame, inside, " pump", steel)
    :linen => put(edit frame, inside, " ≡ ≡ ≡", steel)
  }
}

fn Picture.draw_dishes(self, edit frame: Frame, spot: Spot, dishes: [Dish]) {
  put(edit frame, spot, " ", steel)
  @append_dishes(edit frame, dishes, steel)
}

fn Picture.append_dishes(self, edit frame: Frame, dishes: [Dish], under: Style) {
  for dish in dishes {
    usual = Style { ..under, color: if dish.is_dirty { grease } else { :numbered(231) } }
    frame.append(glyph(dish), @style(dish.thing, usual))
  }
}

fn glyph(dish: Dish) -> Str {
  if dish.thing is :pan(_) {
    if dish.is_dirty { "◆" } else { "◇" }
  } else if dish.is_dirty {
    "●"
  } else {
    "○"
  }
}

fn Picture.draw_counter(self, edit frame: Frame, spot: Spot, counter: Counter) {
  mess = @kitchen.mess(counter)
  crumbs: Text = if mess >= max_mess {
    "∴ MESSY ∴"
  } else {
    " ∴".repeat(mess).pad_end(3 * tile_width)
  }

  put(edit frame, spot, crumbs, @style(:counter(counter), Style {
    color: :numbered(180),
    background: :numbered(240),
  }))
}

fn Picture.draw_stand(self, edit frame: Frame, spot: Spot, tray: Tray) {
  if @kitchen.tray != some(tray) { put(edit frame, spot, "[tray]", @style(:tray(tray), steel)) }
}

fn Picture.draw_washer(self, edit frame: Frame, spot: Spot) {
  put(edit frame, spot, " ", steel)
  frame.append("╞═════╡", @style(:handle(:washer), steel))
  status: Text = match @kitchen.washer {
    :empty => " empty"
    :running(until) => " ≈ {words.span(until - @kitchen.clock)}"
    :finished => " DONE"
  }

  put(edit frame, spot.toward(:down), status, Style { ..steel, bold: @kitchen.washer is :finished })
}

fn Picture.draw_helper(self, edit frame: Frame) {
  body = Style { ..ground, color: :numbered(231), bold: true }
  (left, right, sides) = if @kitchen.tray is some(tray) {
    ("[", "]", @style(:tray(tray), body))
  } else {
    ("(", ")", @style(:hands, body))
  }

  put(edit frame, @kitchen.spot, left, sides)
  frame.append("@", @style(:hands, body))
  frame.append(right, sides)
}

fn Picture.draw_belongings(self, edit frame: Frame) {
  frame.put(0, floor.height, " @", palette.title)
  var belongings: List<Thing> = [:hands, :cloth]
  if @kitchen.tray is some(tray) { belongings.push(:tray(tray)) }
  for thing in belongings {
    frame.append(" ", palette.page)
    frame.append(" {words.label(thing)} ", @style(thing, palette.page))
  }

  frame.append(" ", palette.page)
  @append_dishes(edit frame, @kitchen.dishes_in(:carried), palette.page)
}
