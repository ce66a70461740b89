import ./rules { Rules }
import ./things { Handle }

fn drawn(picture: Picture) -> Frame {
  var frame = Frame.new((columns, rows))
  picture.draw(edit frame)
  frame
}

test "the opening kitchen shows each station, the dishes and the helper" {
  kitchen = Kitchen {}
  text = drawn(Picture { kitchen }).text()
  expect Station.all.all(station => text.contains(station.label))
  expect ["◆", "◇", "●", "○", "(@)"].map(mark => text.count(mark)) == [4, 2, 4, 3, 1]
}

test "every dish shows when they're all in one place" {
  var kitchen = Kitchen {}
  for edit dish in kitchen.dishes {
    dish = Dish { ..dish, place: :at(:dirty_side), is_dirty: true }
  }

  text = drawn(Picture { kitchen }).text()
  expect text.count("◆") == 6 and text.count("●") == 7
}

test "a tray that she holds isn't on its stand" {
  kitchen = Kitchen { tray: :blue }
  text = drawn(Picture { kitchen }).text()
  expect text.count("[tray]") == 1 and text.contains("[@]") and text.contains("blue tray")
}

fn colored_runs(picture: Picture, specks: Size) -> Size {
  drawn(picture).runs().flat_map(row => row).count(part => part.style == palette.heat(specks))
}

test "one speck colors whatever it's on, and more change the color" {
  kitchen = Kitchen { tray: each(none, some(Tray.red)) }
  thing = each(
    [Thing.hands, :cloth, :tray(:red), :tray(:blue), :counter(:prep), :counter(:pass)]
      + Handle.all.map(handle => Thing.handle(handle))
      + kitchen.dishes.map(dish => dish.thing)
  )
  amounts = [1, 10, 100, 1000]
  specks = each(amounts)
  rules = Rules { doses: Map.of_pairs([(thing.kind(), specks)]) }
  picture = Picture { kitchen, levels: sesame.replay(rules, [:source(thing)]) }
  expect amounts.filter(amount => colored_runs(picture, amount) > 0) == [specks]
}

test "a dish that was left with sesame looks like any other" {
  (tainted, other) = each((Thing.pan(2), Thing.pan(1)), (:plate(3), :plate(1)))
  kitchen = Kitchen {}
  var swapped = copy kitchen
  for edit dish in swapped.dishes {
    if dish.thing == tainted {
      dish.thing = other
    } else if dish.thing == other {
      dish.thing = tainted
    }
  }

  expect drawn(Picture { kitchen }).runs() == drawn(Picture { kitchen: swapped }).runs()
}
