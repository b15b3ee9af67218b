// Arithmetic on vectors of three numbers, and on 3 × 3 matrices.

pub type Vector = [F64; 3]
pub data Matrix { rows: [Vector; 3] }

pub const zero: Vector = [0.0; 3]
pub const identity = Matrix { rows: [[1.0, 0.0, 0.0], [0.0, 1.0, 0.0], [0.0, 0.0, 1.0]] }

pub fn add(a: Vector, b: Vector) -> Vector { [a[0] + b[0], a[1] + b[1], a[2] + b[2]] }
pub fn subtract(a: Vector, b: Vector) -> Vector { [a[0] - b[0], a[1] - b[1], a[2] - b[2]] }
pub fn multiply_each(a: Vector, b: Vector) -> Vector { [a[0] * b[0], a[1] * b[1], a[2] * b[2]] }
pub fn scale(a: Vector, factor: F64) -> Vector { [a[0] * factor, a[1] * factor, a[2] * factor] }

fn dot(a: Vector, b: Vector) -> F64 { a[0] * b[0] + a[1] * b[1] + a[2] * b[2] }

fn cross(a: Vector, b: Vector) -> Vector {
  [a[1] * b[2] - a[2] * b[1], a[2] * b[0] - a[0] * b[2], a[0] * b[1] - a[1] * b[0]]
}

fn by_rows(row: fn(Int) -> Vector) -> Matrix { Matrix { rows: [row(0), row(1), row(2)] } }

pub fn outer_product(column: Vector, row: Vector) -> Matrix { by_rows(i => scale(row, column[i])) }

pub fn Matrix.plus(self, other: Matrix) -> Matrix { by_rows(i => add(@rows[i], other.rows[i])) }

pub fn Matrix.scale_rows(self, factors: Vector) -> Matrix {
  by_rows(i => scale(@rows[i], factors[i]))
}

pub fn Matrix.apply(self, vector: Vector) -> Vector {
  [dot(@rows[0], vector), dot(@rows[1], vector), dot(@rows[2], vector)]
}

pub fn Matrix.times(self, other: Matrix) -> Matrix {
  columns = other.transposed()
  by_rows(i => columns.apply(@rows[i]))
}

fn Matrix.transposed(self) -> Matrix { by_rows(i => [@rows[0][i], @rows[1][i], @rows[2][i]]) }

pub fn Matrix.determinant(self) -> F64 { dot(@rows[0], cross(@rows[1], @rows[2])) }

// The entries aren't finite if the matrix is singular.
pub fn Matrix.inverse(self) -> Matrix {
  factor = 1.0 / @determinant()
  by_rows(i => scale(cross(@rows[(i + 1) % 3], @rows[(i + 2) % 3]), factor)).transposed()
}

test "a matrix times its inverse is the identity" {
  matrix = Matrix { rows: [[0.0, 2.0, 1.0], [1.0, 3.0, 0.0], [2.0, 4.0, 1.0]] }
  expect matrix.determinant() == -4.0
  expect matrix.apply([1.0, 10.0, 100.0]) == [120.0, 31.0, 142.0]
  expect matrix.times(matrix.inverse()) == identity
}
