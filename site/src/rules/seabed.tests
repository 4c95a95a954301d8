test "an even slope reads back exactly, on and between the soundings" (point: Point) {
  slope = Seabed((x, y) => x - 2 * y)
  expect slope.height_at(point) == point.x - 2 * point.y
}

test "a lone rock falls away to nothing at the next soundings" {
  rock = Seabed((x, y) => if (x, y) == (80, 40) { 400 } else { 0 })
  expect rock.height_at(Point { x: 80, y: 40 }) == 400
  expect rock.height_at(Point { x: 84, y: 36 }) == 100
  expect rock.height_at(Point { x: 88, y: 40 }) == 0
  expect rock.is_shore(Point { x: 82, y: 40 }) and not rock.is_shore(Point { x: 83, y: 40 })
}
