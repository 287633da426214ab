// Trigonometry in degrees, with no branches or tables, so that a loop that uses it is vectorized.
//
// Each polynomial agrees with its function at the Chebyshev points of its range. Between them, it's
// off by no more than the rounding in working it out.

import ./mount { full_turn }

// The angle from -180 to 180 that's a whole number of turns from this one.
pub inline fn within_half_turn(degrees: F64) -> F64 {
  (degrees * (1.0 / full_turn)).round_half_even().mul_add(-full_turn, degrees)
}

// The sine and cosine of an angle from -90 to 90.
pub inline fn small_sin_cos(degrees: F64) -> (F64, F64) {
  square = degrees * degrees
  (degrees * polynomial(sine_terms, square), polynomial(cosine_terms, square))
}

pub inline fn sin_cos(degrees: F64) -> (F64, F64) {
  (sin_half, cos_half) = small_sin_cos(0.5 * within_half_turn(degrees))
  twice = 2.0 * sin_half
  (twice * cos_half, twice.mul_add(-sin_half, 1.0))
}

// The angle that faces the first side of a right triangle. Neither side can be negative.
pub inline fn acute_angle(opposite: F64, adjacent: F64, hypotenuse: F64) -> F64 {
  // This is the tangent of half of what the angle has over 45 degrees.
  tangent = (opposite - adjacent) / hypotenuse.mul_add(root_two, opposite + adjacent)
  tangent.mul_add(polynomial(double_arctangent_terms, tangent * tangent), 45.0)
}

const root_two = 2.0.sqrt()

// The even and odd terms are summed apart, so that each step has half as long to wait.
inline fn polynomial<n>(terms: [F64; n], x: F64) -> F64 {
  square = x * x
  var even = terms[(n - 1) / 2 * 2], odd = terms[n / 2 * 2 - 1]
  for k in reverse 0..(n - 1) / 2 { even = even.mul_add(square, terms[2 * k]) }
  for k in reverse 0..n / 2 - 1 { odd = odd.mul_add(square, terms[2 * k + 1]) }
  odd.mul_add(x, even)
}

const sine_terms = [
  0.017453292519943278, -8.860961557011975e-7, 1.3496016231458772e-11, -9.78838484812372e-17,
  4.1412668613803497e-22, -1.1468071792740937e-27, 2.237634788878755e-33, -3.125335575642488e-39,
]

const cosine_terms = [
  1.0, -0.00015230870989335423, 3.866323851562736e-9, -3.925831985710335e-14,
  2.1354943015136686e-19, -7.227874420626879e-25, 1.6679667438679774e-30, -2.789829884191315e-36,
  3.4169798882391757e-42,
]

// For tangents of up to 22.5 degrees.
const double_arctangent_terms = [
  114.5915590261646, -38.19718634203225, 22.91831180178946, -16.370222475480915, 12.732385923569415,
  -10.417184938422647, 8.811159426727572, -7.602534204430819, 6.487824353981812, -4.90353245048721,
  2.334418257875728,
]
