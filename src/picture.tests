fn drawn(picture: Picture) -> Frame {
  var frame = Frame.new((columns, rows))
  picture.draw(edit frame)
  frame
}

test "the opening kitchen shows each station, the dishes and the helper" {
  kitchen = Kitchen {}
  text = drawn(Picture { kitchen }).text()
  expect Station.all.all(station => text.contains(station.label))
  expect ["◆", "◇", "●", "○", "(@)"].map(mark => text.count(mark)) == [4, 2, 4, 3, 1]
}

test "every dish shows when they're all in one place" {
  var kitchen = Kitchen {}
  for edit dish in kitchen.dishes {
    dish = Dish { ..dish, place: :at(:dirty_side), is_dirty: true }
  }

  text = drawn(Picture { kitchen }).text()
  expect text.count("◆") == 6 and text.count("●") == 7
}

test "a tray that she holds isn't on its stand" {
  kitchen = Kitchen { tray: :blue }
  text = drawn(Picture { kitchen }).text()
  expect text.count("[tray]") == 1 and text.contains("[@]") and text.contains("blue tray")
}
