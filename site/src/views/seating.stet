// Where each class's dot goes in a cell of the grid.
import ../rules/audience { Standing }

pub const cell_width = 50.0
pub const cell_height = 37.0

// Any wider, and the dots of neighboring cells would run together.
const widest_pitch = 12.0

// `pitch` is the distance from one dot to the next.
pub data Seating { columns: Int, rows: Int, pitch: F64 }

table columns_for(seats: Int) -> Int {
  0..=4   => 2
  5..=9   => 3
  10..=12 => 4
  else    => 6
}

// The fewer the classes, the larger their dots.
pub fn Seating.new(seats: Int) -> Seating {
  columns = columns_for(seats)
  rows = max(1, seats.ceil_div(columns))
  fitted = min((cell_width - 6.0) / F64(columns), (cell_height - 6.0) / F64(rows))
  pitch = min(fitted, widest_pitch)
  Seating { columns, rows, pitch }
}

pub fn Seating.center(self, seat: Int) -> (F64, F64) {
  across = F64(seat % @columns) - F64(@columns - 1) / 2.0
  down = F64(seat / @columns) - F64(@rows - 1) / 2.0
  (cell_width / 2.0 + across * @pitch, cell_height / 2.0 + down * @pitch)
}

pub fn Seating.nearest(self, seats: Int, x: F64, y: F64) -> Int? {
  distances = List.filled_by(seats, seat => {
    (seat_x, seat_y) = @center(seat)
    (seat_x - x).hypot(seat_y - y)
  })

  distances.find_min_by(distance => distance)
}

// The grid has some four thousand dots, so those of one color in a cell are a single path. Each is
// a line of no length, which a round cap turns into a dot.
pub fn Seating.dots(self, seats: [Standing], wanted: Standing) -> Text {
  var path = ""
  for seat, standing in seats {
    if standing != wanted { continue }
    (x, y) = @center(seat)
    path.add("M{x.to_fixed(1)} {y.to_fixed(1)}h0")
  }

  path
}

expect Seating(4).dots([:seen, :came, :came, :seen], :came) == "M31.0 12.5h0M19.0 24.5h0"
