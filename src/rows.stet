// Numbers and vectors side by side, one in each lane of the processor's vectors.
import vectors { vec3 }
import ./stars { Vector }

// A row of this many F64s is one AVX-512 vector, or two of AVX2's.
pub const lanes = 8
pub type Row = [F64; lanes]

pub const lane_numbers: Row = [0.0, 1.0, 2.0, 3.0, 4.0, 5.0, 6.0, 7.0]

// One vector for each lane.
pub data Rows { x: Row = [0.0; lanes], y: Row = [0.0; lanes], z: Row = [0.0; lanes] }

pub inline fn Rows.get(self, lane: Size) -> Vector { vec3(@x[lane], @y[lane], @z[lane]) }

pub inline fn Rows.set(edit self, lane: Size, vector: Vector) {
  @x[lane] = vector.x
  @y[lane] = vector.y
  @z[lane] = vector.z
}

pub inline fn Rows.scale(self, factor: F64) -> Rows {
  var scaled = Rows {}
  for k in 0..lanes { scaled.set(k, @get(k).scale(factor)) }
  scaled
}

pub inline fn Rows.plus(self, other: Rows) -> Rows {
  Rows { x: added(@x, other.x), y: added(@y, other.y), z: added(@z, other.z) }
}

pub inline fn added(a: Row, b: Row) -> Row {
  var sums = [0.0; lanes]
  for k in 0..lanes { sums[k] = a[k] + b[k] }
  sums
}

// One lane's vector, in every lane.
pub inline fn Rows.spread(self, lane: Size) -> Rows {
  Rows { x: [@x[lane]; lanes], y: [@y[lane]; lanes], z: [@z[lane]; lanes] }
}

// Overwrites the first `count` lanes.
pub inline fn Rows.copy_first(edit self, count: Size, from: Rows) {
  copy_first(count, from.x, edit @x)
  copy_first(count, from.y, edit @y)
  copy_first(count, from.z, edit @z)
}

pub inline fn copy_first(count: Size, from: Row, edit to: Row) {
  claim every k in 0..lanes {
    identical(to[k], if k < count { from[k] } else { (old to)[k] })
  }

  var mixed = copy to
  for k in 0..lanes {
    mixed[k] = if lane_numbers[k] < F64(count) { from[k] } else { mixed[k] }
  }

  to = mixed
}

pub inline fn Rows.total(self) -> Vector { vec3(row_total(@x), row_total(@y), row_total(@z)) }

pub inline fn row_total(row: Row) -> F64 {
  ((row[0] + row[4]) + (row[2] + row[6])) + ((row[1] + row[5]) + (row[3] + row[7]))
}

// The totals of all three, in far fewer instructions than they take one by one.
pub inline fn totals(a: Rows, b: Rows, c: Row) -> (Vector, Vector, F64) {
  sums = paired(paired(paired(a.x, a.y), paired(a.z, b.x)), paired(paired(b.y, b.z), paired(c, c)))
  (vec3(sums[0], sums[1], sums[2]), vec3(sums[3], sums[4], sums[5]), sums[6])
}

// Lane k is the total of `row(k)`.
pub inline fn total_of_each(row: fn(Size) -> Row) -> Row {
  paired(
    paired(paired(row(0), row(1)), paired(row(2), row(3))),
    paired(paired(row(4), row(5)), paired(row(6), row(7))),
  )
}

pub inline fn Rows.total_of_each(rows: fn(Size) -> Rows) -> Rows {
  Rows {
    x: total_of_each(k => rows(k).x),
    y: total_of_each(k => rows(k).y),
    z: total_of_each(k => rows(k).z),
  }
}

// The sums of neighboring lanes: first a's, and then b's.
inline fn paired(a: Row, b: Row) -> Row {
  var even = [0.0; lanes], odd = [0.0; lanes]
  for k in 0..lanes {
    even[k] = if k < 4 { a[(2 * k) & 7] } else { b[(2 * k) & 7] }
    odd[k] = if k < 4 { a[(2 * k + 1) & 7] } else { b[(2 * k + 1) & 7] }
  }

  added(even, odd)
}

// These three work on one lane, in fused multiply-adds.
pub inline fn dot(a: Vector, b: Vector) -> F64 { a.x.mul_add(b.x, a.y.mul_add(b.y, a.z * b.z)) }

pub inline fn dot_plus(a: Vector, b: Vector, plus: F64) -> F64 {
  a.x.mul_add(b.x, a.y.mul_add(b.y, a.z.mul_add(b.z, plus)))
}

pub inline fn scale_plus(a: Vector, factor: F64, plus: Vector) -> Vector {
  vec3(a.x.mul_add(factor, plus.x), a.y.mul_add(factor, plus.y), a.z.mul_add(factor, plus.z))
}
