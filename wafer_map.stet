// Knows where a wafer has dies, and which of them are counted, await retest or are inked.
//
// A die's place is its index. Coordinates that come from outside go through `index_of` once.

must not panic

// A rectangle of die positions that encloses the wafer.
pub data Layout {
  // The lowest coordinates in the rectangle, which may be negative.
  min_x: i32,
  min_y: i32,
  columns: i32,
  rows: i32,
  // A byte for each position, which is 0 where there's no die. They go row by row, with x and y
  // both rising from (min_x, min_y).
  has_die: [u8],
}

pub data Coordinates { x: i32, y: i32 }

// An `uncounted` die has never been accepted on this wafer. A `waiting` one was, and was taken
// back. An `inked` one never was, and can't be.
pub type Position = no_die | uncounted | counted | waiting | inked

// The index of each die that has been taken back on this wafer. Only proofs read it.
type History { taken_back: ProofOnly<List<Size>> = proof_only([]) }

// A `ProofOnly` field has no `==`, and without this a map would have none either.
History is Equal {
  fn equals(self, _other: History) -> Bool { true }
}

pub type WaferMap {
  min_x: i32,
  min_y: i32,
  columns: i32,
  rows: i32,
  positions: List<Position>,
  pub readonly waiting_count: Size,
  pub readonly inked_count: Size,
  history: History = History {},
}
  claim @columns > 0 and @rows > 0 and @positions.size == @columns * @rows
  claim @waiting_count == @waiting_dies()
  claim @inked_count == @inked_dies()
  // A die that has been taken back either waits, or has been counted again.
  claim every index, position in @positions {
    if @was_taken_back(index) { position is :counted | :waiting } else { position != :waiting }
  }
  claim every index, position in @positions {
    if position is :counted | :waiting { @has_coordinates(index) }
  }

pub spec fn Layout.is_rectangle(self) -> Bool {
  @columns > 0 and @rows > 0 and @has_die.size == @columns * @rows
}

pub spec fn Layout.declares(self, x: i32, y: i32) -> Bool {
  @min_x <= x < @min_x + @columns
    and @min_y <= y < @min_y + @rows
    and @has_die.get((y - @min_y) * @columns + (x - @min_x)) is some(byte)
    and byte != 0
}

// Returns none unless the layout has a byte for each position, and at least one position.
pub fn WaferMap.of(layout: Layout) -> WaferMap? {
  claim (result is not none) == layout.is_rectangle()
  claim if result is some(map) {
    map.counted_dies() == 0 and map.waiting_dies() == 0 and every x: i32, y: i32 {
      map.at(x, y) == if layout.declares(x, y) { :uncounted } else { :no_die }
    }
  }

  Layout { min_x, min_y, columns, rows, has_die } = layout
  if columns <= 0 or rows <= 0 or has_die.size != Int(columns) * rows { return none }

  positions = has_die.map(byte => if byte == 0 { Position.no_die } else { Position.uncounted })
  WaferMap { min_x, min_y, columns, rows, positions, waiting_count: 0, inked_count: 0 }
}

pub spec fn WaferMap.counted_dies(self) -> Int {
  @positions.count(position => position == :counted)
}

pub spec fn WaferMap.waiting_dies(self) -> Int {
  @positions.count(position => position == :waiting)
}

pub spec fn WaferMap.inked_dies(self) -> Int { @positions.count(position => position == :inked) }

pub spec fn WaferMap.size(self) -> Int { @positions.size }

pub spec fn WaferMap.at_index(self, index: Int) -> Position { @positions.get(index) else :no_die }

// The rectangle may run past the largest coordinates, but no die there can be reported.
pub spec fn WaferMap.has_coordinates(self, index: Int) -> Bool {
  @min_x + index % @columns <= i32.max_value() and @min_y + index / @columns <= i32.max_value()
}

pub spec fn WaferMap.was_taken_back(self, index: Int) -> Bool {
  any taken in @history.taken_back { taken == index }
}

// Whether these coordinates come later than `other`, by y and then by x. All are later than none.
pub spec fn Coordinates.is_after(self, other: Coordinates?) -> Bool {
  earlier = other else return true
  @y > earlier.y or (@y == earlier.y and @x > earlier.x)
}

// Where a position is among the layout's bytes. It's none outside the rectangle.
pub fn WaferMap.index_of(self, x: i32, y: i32) -> Int? {
  column = Int(x) - @min_x
  row = Int(y) - @min_y
  if 0 <= column < @columns and 0 <= row < @rows { row * @columns + column } else { none }
}

pub fn WaferMap.position(self, index: Int) -> Position {
  proved require 0 <= index < @size()

  @positions[index]
}

// This is for claims and tests, which name a die by its coordinates, as C does.
pub fn WaferMap.at(self, x: i32, y: i32) -> Position {
  index = @index_of(x, y) else return :no_die
  @positions[index]
}

pub fn WaferMap.mark_counted(edit self, index: Int) {
  proved require @at_index(index) is :uncounted | :waiting and @has_coordinates(index)

  claim @counted_dies() == (old self).counted_dies() + 1
  claim every x: i32, y: i32 {
    @at(x, y) == if @index_of(x, y) == index { :counted } else { (old self).at(x, y) }
  }

  if @positions[index] == :waiting { @waiting_count -= 1 }
  @positions[index] = :counted
}

pub fn WaferMap.mark_waiting(edit self, index: Int) {
  proved require @at_index(index) == :counted

  // **No die is taken back twice on one wafer.**
  proved require not @was_taken_back(index)

  claim @counted_dies() == (old self).counted_dies() - 1

  @positions[index] = :waiting
  @waiting_count += 1
  @history.taken_back = proof_only(@history.taken_back + [index])
}

pub fn WaferMap.mark_inked(edit self, index: Int) {
  proved require @at_index(index) == :uncounted

  claim @counted_dies() == (old self).counted_dies()
  claim every x: i32, y: i32 {
    @at(x, y) == if @index_of(x, y) == index { :inked } else { (old self).at(x, y) }
  }

  @positions[index] = :inked
  @inked_count += 1
}

pub fn WaferMap.clear_marks(edit self) {
  claim @counted_dies() == 0 and @waiting_dies() == 0 and @inked_dies() == 0
  claim every x: i32, y: i32 {
    @at(x, y) == if (old self).at(x, y) == :no_die { :no_die } else { :uncounted }
  }

  for edit position in @positions {
    if position != :no_die { position = :uncounted }
  }

  @waiting_count = 0
  @inked_count = 0
  @history = History {}
}

pub fn WaferMap.next_waiting(self, after: Coordinates?) -> Coordinates? {
  claim if result is some(next) { @at(next.x, next.y) == :waiting and next.is_after(after) }
  claim every die: Coordinates {
    if @at(die.x, die.y) == :waiting and die.is_after(after) {
      result is some(next) and not next.is_after(die)
    }
  }

  start = if after is some(passed) { @count_through(passed) } else { 0 }
  index = start + try @positions[start..].find(:waiting)
  Coordinates { x: i32(@min_x + index % @columns), y: i32(@min_y + index / @columns) }
}

// How many positions come no later than these coordinates, which may be outside the rectangle.
fn WaferMap.count_through(self, last: Coordinates) -> Size {
  row = Int(last.y) - @min_y
  if row < 0 { return 0 }
  if row >= @rows { return @positions.size }

  row * @columns + (Int(last.x) - @min_x + 1).clamp(0, @columns)
}
