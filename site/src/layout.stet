// Where the baubles go on the card, in its pixels.
import math { pi, tau }
import ./design { Arrangement }

// This is five inches by seven, at 300 pixels to the inch.
pub const width = 1500.0
pub const height = 2100.0

pub const middle = width / 2.0

// The words go below this.
pub const picture_bottom = 1690.0

pub data Circle { x: F64, y: F64, radius: F64 }

// Where each knot's bauble goes, in reading order.
pub fn baubles(arrangement: Arrangement, count: Size) -> List<Circle> {
  match arrangement {
    :tree => on_tree(count)
    :wreath => on_wreath(count)
    :garland => on_garland(count)
  }
}

pub const tree_top = 270.0
pub const tree_bottom = 1620.0

// How many baubles each row of the tree has, from the top. If they don't make a whole triangle, the
// lowest rows each have one less.
fn tree_rows(count: Size) -> List<Int> {
  var rows = 0
  while rows * (rows + 1) / 2 < count { rows += 1 }
  missing = rows * (rows + 1) / 2 - count
  List.filled_by(rows, row => if row < rows - missing { row + 1 } else { row })
}

fn on_tree(count: Size) -> List<Circle> {
  rows = tree_rows(count)

  // A few baubles hang in the middle of the tree, at the size that three rows would have.
  slots = max(rows.size, 3)
  cell = (tree_bottom - tree_top) / F64(slots)
  var found = List<Circle>()
  for row, size in rows {
    y = tree_top + cell * (F64(row) + F64(slots - rows.size + 1) / 2.0)
    for column in 0..size {
      found.push(Circle {
        x: middle + 0.96 * cell * from_center(column, size),
        y,
        radius: 0.44 * cell,
      })
    }
  }

  found
}

pub const wreath = Circle { x: middle, y: 900.0, radius: 530.0 }

// The first knot is the centerpiece, and the rest go round it from the top.
fn on_wreath(count: Size) -> List<Circle> {
  around = F64(max(count - 1, 2))
  radius = min(0.94 * wreath.radius * (pi / around).sin(), 150.0)
  List.filled_by(count, i => {
    if i == 0 { return Circle { ..wreath, radius: 290.0 } }
    angle = tau * F64(i - 1) / F64(count - 1)
    Circle {
      x: wreath.x + wreath.radius * angle.sin(),
      y: wreath.y - wreath.radius * angle.cos(),
      radius,
    }
  })
}

// A rope that droops across the card, and how many baubles hang from it.
pub data Swag { top: F64, count: Int }

pub fn Swag.height_at(self, x: F64) -> F64 { @top + 70.0 * (1.0 - ((x - middle) / middle).powi(2)) }

const garland_top = 90.0
const garland_height = 1540.0

pub fn swags(count: Size) -> List<Swag> {
  rows = max(F64(count).sqrt().ceil().to_int_clamped(), 1)
  List.filled_by(rows, row => Swag {
    top: garland_top + garland_height * F64(row) / F64(rows),
    count: (count + row) / rows,
  })
}

fn on_garland(count: Size) -> List<Circle> {
  ropes = swags(count)
  radius = min(0.37 * garland_height / F64(ropes.size), 420.0)
  cell = (width - 160.0) / F64(ropes.size)
  ropes.flat_map(rope => List.filled_by(rope.count, column => {
    x = middle + cell * from_center(column, rope.count)
    Circle { x, y: rope.height_at(x) + 1.4 * radius, radius }
  }))
}

// How many steps an item is from the middle of its row.
fn from_center(index: Int, count: Int) -> F64 { F64(index) - F64(count - 1) / 2.0 }
