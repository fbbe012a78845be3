// Three columns from x = -1 and two rows from y = 5, with no die at (-1, 5) or (1, 6).
fn notched_map() -> WaferMap {
  has_die: [u8; 6] = [0, 1, 1, 255, 1, 0]
  layout = Layout { min_x: -1, min_y: 5, columns: 3, rows: 2, has_die }
  WaferMap.of(layout) else panic("the layout is a rectangle")
}

fn positions_that_are(map: WaferMap, wanted: Position) -> List<(Int, Int)> {
  var found = List<(Int, Int)>()
  for y in 0..10 {
    for x in -6..6 {
      if map.at(i32(x), i32(y)) == wanted { found.push((x, y)) }
    }
  }

  found
}

fn WaferMap.place(self, x: i32, y: i32) -> Int {
  @index_of(x, y) else panic("the die is on the map")
}

test "a map has the dies that its layout declares, and no others" {
  expect positions_that_are(notched_map(), :uncounted) == [(0, 5), (1, 5), (-1, 6), (0, 6)]
}

test "counting a die marks that one alone" {
  var map = notched_map()
  map.mark_counted(map.place(-1, 6))
  expect positions_that_are(map, :counted) == [(-1, 6)]
  expect positions_that_are(map, :uncounted) == [(0, 5), (1, 5), (0, 6)]
}

// Counts a die, and then has it wait.
fn WaferMap.take_back(edit self, x: i32, y: i32) {
  @mark_counted(@place(x, y))
  @mark_waiting(@place(x, y))
}

test "a die waits until it's counted again" {
  var map = notched_map()
  map.take_back(-1, 6)
  map.mark_counted(map.place(0, 6))
  expect positions_that_are(map, :waiting) == [(-1, 6)] and map.waiting_count == 1

  map.mark_counted(map.place(-1, 6))
  expect positions_that_are(map, :counted) == [(-1, 6), (0, 6)] and map.waiting_count == 0
}

test "inking a die marks that one alone" {
  var map = notched_map()
  map.mark_inked(map.place(-1, 6))
  expect positions_that_are(map, :inked) == [(-1, 6)] and map.inked_count == 1
  expect positions_that_are(map, :uncounted) == [(0, 5), (1, 5), (0, 6)]
}

test "clearing the marks keeps the wafer's shape" {
  var map = notched_map()
  map.mark_counted(map.place(-1, 6))
  map.take_back(0, 5)
  map.mark_inked(map.place(1, 5))
  map.clear_marks()
  expect map == notched_map()
}

test "coordinates don't wrap around at the ends of their range" {
  (low, high) = (i32.min_value(), i32.max_value())
  has_die: [u8; 4] = [1, 1, 1, 1]
  layout = Layout { min_x: high, min_y: high, columns: 2, rows: 2, has_die }
  map = WaferMap.of(layout) else panic("the layout is a rectangle")
  expect map.at(high, high) == :uncounted
  expect map.at(low, high) == :no_die and map.at(high, low) == :no_die
}

test "a layout that isn't a whole rectangle is refused" {
  (columns, rows, size) = each((2, 2, 3), (2, 2, 5), (0, 0, 0), (-2, -2, 4), (65_536, 65_536, 0))
  has_die = List.filled(size, u8(1))
  layout = Layout { min_x: 0, min_y: 0, columns: i32(columns), rows: i32(rows), has_die }
  expect WaferMap.of(layout) is none
}

test "the next waiting die is found from anywhere, on the map or off it" {
  var map = notched_map()
  for (x, y) in [(i32(0), i32(6)), (-1, 6), (1, 5)] { map.take_back(x, y) }
  map.mark_counted(map.place(0, 5))
  expect map.next_waiting(none) == Coordinates { x: 1, y: 5 }

  (low, high) = (i32.min_value(), i32.max_value())
  x = each(low, -2, -1, 0, 1, 2, high)
  y = each(low, 4, 5, 6, 7, high)
  in_order = [Coordinates { x: 1, y: 5 }, Coordinates { x: -1, y: 6 }, Coordinates { x: 0, y: 6 }]
  expect map.next_waiting(Coordinates { x, y })
    == in_order.filter(die => (die.y, die.x) > (y, x)).first()
}

test "a waiting die is found on a map that runs past the largest coordinates" {
  high = i32.max_value()
  has_die: [u8; 4] = [1, 1, 1, 1]
  layout = Layout { min_x: high, min_y: high, columns: 2, rows: 2, has_die }
  var map = WaferMap.of(layout) else panic("the layout is a rectangle")
  map.take_back(high, high)

  expect map.next_waiting(none) == Coordinates { x: high, y: high }
  expect map.next_waiting(Coordinates { x: high, y: high }) is none
}
