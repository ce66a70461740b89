import ./testing/lessons { text_without_limit }

const shortest = "shift 2 minutes\norders every 30 seconds\norder plain Leek soup\n"

fn refusal(text: Str) -> Text {
  _ = parse(text) catch mistake { return "{mistake.line else 0}: {mistake.message}" }
  "accepted"
}

test "each line sets just its own rule" {
  text = shortest + "source plate 70\ntouch pan -> hands 3% # greasy\n\n clean\thands with gel 9%"
  expect parse(text).rules == Rules {
    doses: Map.of_pairs([(:plate, 70)]),
    transfers: Map.of_pairs([((:pan, :hands), 3)]),
    removals: Map.of_pairs([((:gel, :hands), 9)]),
  }
}

test "a limit line sets just the limit" (limit: Limit) {
  expect parse(shortest + "limit {limit} {each("specks", "speck")}")
    == Lesson { ..parse(shortest), limit }
}

test "the limit is 0 unless it's set, and can be a billion" {
  expect standard.limit == 0 and parse(text_without_limit()) == standard
  expect parse(shortest + "limit 1000000000 specks").limit == 1_000_000_000
}

test "a file from a Windows editor reads the same" {
  expect parse("\u{feff}" + standard_text.replace("\n", "\r\n")) == standard
}

test "orders repeat the menu, and stop at closing time" {
  service = parse(shortest + "order allergy Crème brûlée").service
  expect service.order(3) == Order { recipe: :allergy, dish: "Crème brûlée" }
  expect service.order(2).dish == "Leek soup" and service.order_time(2) == 60
  expect [0, 29, 30, 120].map(time => service.orders_by(time)) == [1, 1, 2, 4]
}

test "a mistake is reported with its line" {
  for (line, message) in [
    ("touch pan -> hands 101%", "'101%' isn't a whole percentage from 0% to 100%"),
    ("touch pan -> hands -1%", "'-1%' isn't a whole percentage from 0% to 100%"),
    ("clean pan with washer 99", "'99' isn't a whole percentage from 0% to 100%"),
    ("touch pan hands 5%", "expected a line like 'touch pan -> hands 20%'"),
    ("touch pan -> handle 5%", "pan and handle never touch in this kitchen"),
    ("source wok 5", "'wok' isn't one of hands, cloth, tray, pan, plate, counter, handle"),
    ("source hands 5", "food only reaches a pan, a plate or a counter"),
    ("source pan 1000000001", "a source leaves from 0 to 1000000000 specks"),
    ("source pan lots", "can't read 'lots' as a whole number"),
    ("clean pan with gel 5%", "this kitchen can't clean pan with gel"),
    ("clean pan with sand 5%", "'sand' isn't one of soap, gel, washer"),
    ("limit -1 specks", "a limit is from 0 to 1000000000 specks"),
    ("limit 2.5 specks", "can't read '2.5' as a whole number"),
    ("limit 5", "expected a line like 'limit 100 specks'"),
    ("order spicy Curry", "'spicy' isn't one of sesame, plain, allergy"),
    ("order plain", "expected a line like 'order plain Tomato soup'"),
    ("mop floor", "expected source, touch, clean, limit, shift, orders or order"),
  ] {
    expect refusal(shortest + line) == "4: {message}"
  }

  expect refusal("shift 481 minutes") == "1: a shift lasts from 1 to 480 minutes"
  expect refusal("orders every 0 seconds") == "1: orders come from 1 to 3600 seconds apart"
}

test "a rule can't be given twice" {
  line = each(
    "source pan 1",
    "touch pan -> hands 1%",
    "clean hands with gel 1%",
    "limit 0 specks",
    "shift 1 minute",
    "orders every 1 second",
  )
  expect refusal("{line}\n{line}") == "2: an earlier line already sets this"
}

test "a shift needs its length, its pace and an order" {
  expect refusal("") == "0: it needs a line like 'shift 10 minutes'"
  expect refusal(shortest.replace("orders", "#")).contains("'orders every 50 seconds'")
  expect refusal(shortest.replace("order ", "#")).contains("'order plain Tomato soup'")
}

type Line = source(Kind, Dose) | touch(Kind, Kind, Percent) | clean(Kind, Cleaner, Percent)

test "a file has just the rules on its lines, and any other line is refused" (lines: List<Line>) {
  var text: Text = shortest, model = Rules {}
  for line in lines {
    var next = model
    (written, can_apply) = match line {
      :source(kind, specks) => {
        _ = next.doses.get_or_insert(kind, specks)
        ("source {kind.name} {specks}", kind is :pan | :plate | :counter)
      }
      :touch(giver, taker, percent) => {
        _ = next.transfers.get_or_insert((giver, taker), percent)
        ("touch {giver.name} -> {taker.name} {percent}%", can_touch(giver, taker))
      }
      :clean(kind, cleaner, percent) => {
        _ = next.removals.get_or_insert((cleaner, kind), percent)
        ("clean {kind.name} with {cleaner.name} {percent}%", can_clean(cleaner, kind))
      }
    }

    if can_apply and next != model {
      text += "{written}\n"
      model = next
      expect parse(text).rules == model
    } else {
      expect refusal(text + written).starts_with("{text.count("\n") + 1}: ")
    }
  }
}
