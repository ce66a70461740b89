// Reads the instructor's file, which has the rules for sesame, the limit and the shift's orders.
import ./rules { Cleaner, Dose, Percent, Rules }
import ./things { Kind }

pub type Recipe = sesame | plain | allergy
pub data Order { recipe: Recipe, dish: Text }

pub type Minutes = Int where 1 <= it <= 480
pub type Interval = Int where 1 <= it <= 3600
pub type Menu = List<Order> where it.size > 0
pub data Service { minutes: Minutes, order_interval: Interval, menu: Menu }

pub fn Service.seconds(self) -> Size { @minutes * 60 }

// Orders are numbered from 0, and the first is waiting when the shift begins.
pub fn Service.order(self, number: Size) -> read Order {
  claim if number < @menu.size { result == @menu[number] }

  @menu[number % @menu.size]
}

pub fn Service.order_time(self, number: Size) -> Size { number * @order_interval }

// None comes in as the kitchen closes.
pub fn Service.orders_by(self, time: Size) -> Size {
  min(time, @seconds() - 1) / @order_interval + 1
}

// The most specks that a sesame-free dish may have without being affected.
pub type Limit = Int where 0 <= it <= 1_000_000_000

// The limit is kept out of the rules, so that it can't change where the sesame goes.
pub data Lesson { rules: Rules, limit: Limit, service: Service }

const standard_bytes: [u8] = embed "standard.rules"
pub const standard_text: Text = standard_bytes.utf8() else panic("standard.rules is UTF-8")
pub const standard: Lesson = parse(standard_text) catch _ { panic("standard.rules is valid") }

pub data Mistake { line: Int? = none, message: Text }

// The kinds that can meet in this kitchen. Any other rule would do nothing, so it's refused, and an
// instructor isn't left believing that it works.
table meets(first: Kind, second: Kind) -> Bool {
  :hands | :cloth or :tray or :pan or :plate or :handle => true
  :cloth | :counter or :handle => true
  :tray  | :pan or :plate      => true
  :plate | :pan or :counter    => true
  _      | _                   => false
}

pub fn can_touch(a: Kind, b: Kind) -> Bool { meets(a, b) or meets(b, a) }

pub table can_clean(cleaner: Cleaner, kind: Kind) -> Bool {
  :soap   | :hands or :tray or :counter or :handle => true
  :gel    | :hands                                 => true
  :washer | :pan or :plate                         => true
  _       | _                                      => false
}

fn parse_kind(word: Str) -> Kind {
  Kind.from_name(word) else fail Mistake {
    message: "'{word}' isn't one of {Kind.all.map(kind => kind.name).join(", ")}",
  }
}

fn parse_percent(word: Str) -> Percent {
  if word.strip_suffix("%") is some(digits)
      and digits.to_int() is some(number)
      and Percent.of(number) is some(percent) {
    return percent
  }

  fail Mistake { message: "'{word}' isn't a whole percentage from 0% to 100%" }
}

fn parse_number(word: Str) -> Int {
  word.to_int() else fail Mistake { message: "can't read '{word}' as a whole number" }
}

type Draft {
  rules: Rules = Rules {},
  limit: Limit? = none,
  minutes: Minutes? = none,
  order_interval: Interval? = none,
  menu: List<Order> = [],
}

const repeated = Mistake { message: "an earlier line already sets this" }

fn Draft.add_source(edit self, kind: Kind, specks: Int) {
  if kind is not :pan | :plate | :counter {
    fail Mistake { message: "food only reaches a pan, a plate or a counter" }
  }

  if @rules.doses.has(kind) { fail repeated }
  @rules.doses[kind] = Dose.of(specks)
    else fail Mistake { message: "a source leaves from 0 to 1000000000 specks" }
}

fn Draft.add_touch(edit self, giver: Kind, taker: Kind, percent: Percent) {
  if not can_touch(giver, taker) {
    fail Mistake { message: "{giver.name} and {taker.name} never touch in this kitchen" }
  }

  if @rules.transfers.has((giver, taker)) { fail repeated }
  @rules.transfers[(giver, taker)] = percent
}

fn Draft.add_cleaning(edit self, kind: Kind, name: Str, percent: Percent) {
  cleaner = Cleaner.from_name(name)
    else fail Mistake { message: "'{name}' isn't one of soap, gel, washer" }
  if not can_clean(cleaner, kind) {
    fail Mistake { message: "this kitchen can't clean {kind.name} with {name}" }
  }

  if @rules.removals.has((cleaner, kind)) { fail repeated }
  @rules.removals[(cleaner, kind)] = percent
}

fn Draft.add_line(edit self, words: [Str]) {
  match words {
    [] => {}
    ["source", kind, specks] => @add_source(parse_kind(kind), parse_number(specks))
    ["touch", giver, "->", taker, percent] =>
      @add_touch(parse_kind(giver), parse_kind(taker), parse_percent(percent))
    ["clean", kind, "with", cleaner, percent] =>
      @add_cleaning(parse_kind(kind), cleaner, parse_percent(percent))
    ["limit", specks, "specks" | "speck"] => {
      if @limit is not none { fail repeated }
      @limit = Limit.of(parse_number(specks))
        else fail Mistake { message: "a limit is from 0 to 1000000000 specks" }
    }
    ["shift", minutes, "minutes" | "minute"] => {
      if @minutes is not none { fail repeated }
      @minutes = Minutes.of(parse_number(minutes))
        else fail Mistake { message: "a shift lasts from 1 to 480 minutes" }
    }
    ["orders", "every", seconds, "seconds" | "second"] => {
      if @order_interval is not none { fail repeated }
      @order_interval = Interval.of(parse_number(seconds))
        else fail Mistake { message: "orders come from 1 to 3600 seconds apart" }
    }
    ["order", name, _, ..] => {
      recipe = Recipe.from_name(name)
        else fail Mistake { message: "'{name}' isn't one of sesame, plain, allergy" }
      @menu.push(Order { recipe, dish: words[2..].join(" ") })
    }
    [first, ..] => fail Mistake { message: "expected {example(first)}" }
  }
}

table example(first_word: Str) -> Str {
  "source" => "a line like 'source pan 20000'"
  "touch"  => "a line like 'touch pan -> hands 20%'"
  "clean"  => "a line like 'clean hands with soap 100%'"
  "limit"  => "a line like 'limit 100 specks'"
  "shift"  => "a line like 'shift 10 minutes'"
  "orders" => "a line like 'orders every 50 seconds'"
  "order"  => "a line like 'order plain Tomato soup'"
  else     => "source, touch, clean, limit, shift, orders or order"
}

pub fn parse(text: Str) -> Lesson {
  var draft = Draft {}

  // Some editors begin a file with a byte-order mark.
  for index, line in text.trim_prefix("\u{feff}").lines() {
    (content, _) = line.cut('#')
    draft.add_line(content.words().list()) catch mistake {
      fail Mistake { ..mistake, line: index + 1 }
    }
  }

  minutes = draft.minutes else fail Mistake { message: "it needs {example("shift")}" }
  order_interval = draft.order_interval
    else fail Mistake { message: "it needs {example("orders")}" }
  if draft.menu.is_empty() { fail Mistake { message: "it needs {example("order")}" } }
  service = Service { minutes, order_interval, menu: draft.menu }
  Lesson { rules: draft.rules, limit: draft.limit else 0, service }
}
