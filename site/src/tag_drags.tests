// Page tests of dragging a boat by her tag.
import test_tabs { wait }
import ./desk {
  doing, draw, open_desk, open_touch_screen, outlook, pixel_of, press, the_bar, touch,
}
import ./vector { Vector }

with test_tabs

test "a boat can be dragged by the end of her tag, but not by the water beside it" {
  set_time_limit(2m)
  tab = open_desk()
  draw(tab, [(190, 430), the_bar])
  expect doing(tab, "kittiwake") == "Needs a berth"
  draw(tab, [(190, 362), the_bar])
  expect doing(tab, "kittiwake") == "Bound for an anchorage"
}

test "a slow drag from the part of her tag that's over the quay takes her straight out" {
  set_time_limit(2m)
  tab = open_desk()
  press(tab, "m n n n n n")
  wait(2s)
  draw(tab, List.filled_by(32, index => (1140 - 5 * index, 404 + 21 * index / 31)))
  expect outlook(tab)[..2] == ["12:22 Casts off", "12:32 Anchors"]
}

test "so does a finger's, from the Fuel Jetty" {
  set_time_limit(2m)
  tab = open_touch_screen(address: "/?chart=3")
  press(tab, "d t j n n n n")
  wait(2s)

  // Each slide is made in eight moves, so the finger goes about 10 m at a time.
  slips = [163, 233].map(y => Vector(pixel_of(tab, 594, y).0 - pixel_of(tab, 594, 83).0, 0.0))
  touch(tab, (594, 83), slips)
  expect outlook(tab)[..2] == ["11:09 Casts off", "11:20 Anchors"]
}

test "with Then on, a drag by her tag from the quay where her plan ends is as good as by her hull" {
  set_time_limit(2m)
  tab = open_desk()
  press(tab, "m n n n n n m t")
  draw(tab, [(1083, 443), (985, 425)])
  by_hull = outlook(tab)
  expect by_hull.any(line => line.ends_with("Anchors"))
  press(tab, "z t")
  wait(2s)
  draw(tab, List.filled_by(32, index => (1109 - 4 * index, 404 + 21 * index / 31)))
  expect outlook(tab) == by_hull
}
