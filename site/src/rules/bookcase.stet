// Lays out the picture of the catalog, in which each app is a dot and each shelf has a pile of
// them. All lengths are in pixels.
import ./categories { Id }
import ./shelving { Shelving }

const gap = 12.0
const headroom = 14.0
const label_height = 36.0

// A shelf gets another column once its pile would be taller than this many dots.
const tallest_pile = 13

pub data Point { x: F64, y: F64 }

// `left` and `base` are the bottom left corner of the pile, and `across` is its width in dots.
pub data Plank { key shelf: Id, left: F64, base: F64, width: F64, across: Int }

// `spots` has the middle of each app's dot, in the catalog's order. While a change is previewed,
// the apps that it would move sit on top of their new piles, and `vacated` has the gaps that they
// leave.
pub data Bookcase {
  pitch: F64,
  height: F64 = 0.0,
  planks: List<Plank> = [],
  spots: List<Point>,
  vacated: List<Point> = [],
}

// A shelf's apps, by their positions in the catalog, and the columns that it takes up.
data Pile { shelf: Id, present: List<Size>, arriving: List<Size>, column: Int, span: Int }

// `shelves` has to list every home in both shelvings, which are the same unless there's a preview.
pub fn Bookcase.new(shelves: [Id], now: Shelving, next: Shelving, width: F64) -> Bookcase {
  area_for_dots = width * (width * 0.3).clamp(190.0, 300.0)
  pitch = (area_for_dots / F64(max(now.homes.size, 1))).sqrt().clamp(4.0, 14.0)
  column_count = ((width + gap) / (pitch * 16.0).clamp(100.0, 160.0)).to_int_clamped(1, 40)
  column_width = (width + gap) / F64(column_count)
  column_capacity = dots_across(column_width - gap, pitch) * tallest_pile

  var built = Bookcase { pitch, spots: List.filled(now.homes.size, Point { x: 0.0, y: 0.0 }) }
  for row in rows_of(shelves, now, next, column_count, column_capacity) {
    built.add_row(row, next, column_width)
  }

  built
}

fn dots_across(width: F64, pitch: F64) -> Int { (width / pitch).to_int_clamped(1, 10_000) }

fn rows_of(
  shelves: [Id],
  now: Shelving,
  next: Shelving,
  column_count: Int,
  capacity: Int,
) -> List<List<Pile>> {
  var rows = List<List<Pile>>(), column = column_count
  for shelf in shelves {
    present = now.positions_on(shelf)
    arriving = next.positions_on(shelf).filter(position => now.homes[position] != shelf)

    // Arrivals don't widen a shelf, so that the others hold still during a drag.
    span = present.size.ceil_div(capacity).clamp(1, column_count)
    if column + span > column_count {
      rows.push([])
      column = 0
    }

    rows[rows.size - 1].push(Pile { shelf, present, arriving, column, span })
    column += span
  }

  rows
}

fn Bookcase.add_row(edit self, row: [Pile], next: Shelving, column_width: F64) {
  pitch = @pitch
  widths = row.map(pile => F64(pile.span) * column_width - gap)
  heights = List.filled_by(row.size, at => {
    (row[at].present.size + row[at].arriving.size).ceil_div(dots_across(widths[at], pitch))
  })

  base = @height + headroom + F64(max(heights.max() else 0, 2)) * pitch
  @height = base + label_height
  for at, pile in row {
    left = F64(pile.column) * column_width
    plank = Plank {
      shelf: pile.shelf,
      left,
      base,
      width: widths[at],
      across: dots_across(widths[at], pitch),
    }

    for slot, position in pile.present + pile.arriving {
      spot = plank.spot(slot, pitch)
      if next.homes[position] == pile.shelf { @spots[position] = spot } else { @vacated.push(spot) }
    }

    @planks.push(plank)
  }
}

// A pile fills from the bottom left.
fn Plank.spot(self, slot: Int, pitch: F64) -> Point {
  margin = (@width - F64(@across) * pitch) / 2.0
  Point {
    x: @left + margin + (F64(slot % @across) + 0.5) * pitch,
    y: @base - (F64(slot / @across) + 0.5) * pitch,
  }
}

// How high a pile of this many apps would reach, if its top were leveled.
pub fn Plank.level(self, app_count: Int, pitch: F64) -> F64 {
  @base - F64(app_count) / F64(@across) * pitch
}

// The position in the catalog of the app whose dot is at this point.
pub fn Bookcase.app_at(self, point: Point) -> Size? {
  reach = @pitch / 2.0
  @spots.find_where(spot => (spot.x - point.x).abs() <= reach and (spot.y - point.y).abs() <= reach)
}
