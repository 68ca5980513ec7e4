// Lemmas for `sheet.stretch_of`. Each shows that a small error stays small through one more step.
import shading { sqrt }

pub proof fn length_stays_near(a: F32, b: F32, x: F64, y: F64) {
  require x.abs() <= 5, y.abs() <= 5, (F64(a) - x).abs() <= 1e-6, (F64(b) - y).abs() <= 1e-6

  claim (F64(sqrt(a * a + b * b)) - (x * x + y * y).sqrt()).abs() <= 6.1e-6

  (u, v) = (F64(a), F64(b))
  (near, exact) = ((u * u + v * v).sqrt(), (x * x + y * y).sqrt())
  exact_length_stays_near(u, v, x, y)
  errors_add(F64(sqrt(a * a + b * b)), near, exact)
}

proof fn errors_add(a: F64, b: F64, c: F64) {
  require 0 <= a <= 8, 0 <= b <= 8, 0 <= c <= 8, (a - b).abs() <= 2e-6, (b - c).abs() <= 4e-6

  claim (a - c).abs() <= 6.1e-6
}

proof fn exact_length_stays_near(u: F64, v: F64, x: F64, y: F64) {
  require x.abs() <= 5, y.abs() <= 5, (u - x).abs() <= 1e-6, (v - y).abs() <= 1e-6

  claim ((u * u + v * v).sqrt() - (x * x + y * y).sqrt()).abs() <= 4e-6

  (near, exact) = ((u * u + v * v).sqrt(), (x * x + y * y).sqrt())
  prove u.abs() <= 5.1 and v.abs() <= 5.1
  prove 0 <= near <= 8 and 0 <= exact <= 8
  prove u.abs() <= near + 1e-9 and v.abs() <= near + 1e-9
  prove x.abs() <= exact + 1e-9 and y.abs() <= exact + 1e-9
  square_stays_near(u, x, near + exact)
  square_stays_near(v, y, near + exact)
  prove (near * near - (u * u + v * v)).abs() <= 1e-13
  prove (exact * exact - (x * x + y * y)).abs() <= 1e-13
  root_stays_near(near, exact)
}

proof fn square_stays_near(u: F64, x: F64, sum: F64) {
  require u.abs() <= 5.1, x.abs() <= 5, (u - x).abs() <= 1e-6
  require u.abs() + x.abs() <= sum + 1e-8, 0 <= sum <= 16

  claim (u * u - x * x).abs() <= 1.1e-6 * sum + 1e-12
}

proof fn root_stays_near(a: F64, b: F64) {
  require 0 <= a <= 8, 0 <= b <= 8, (a * a - b * b).abs() <= 2.3e-6 * (a + b) + 3e-12

  claim (a - b).abs() <= 4e-6

  prove ((a - b) * (a + b) - (a * a - b * b)).abs() <= 1e-13

  if a - b > 4e-6 { prove (a - b) * (a + b) >= 3.9e-6 * (a + b) }
  if a - b < -4e-6 { prove (a - b) * (a + b) <= -3.9e-6 * (a + b) }
}

pub proof fn share_stays_near(part: F32, whole: F32, exact_part: F64, exact_whole: F64) {
  require 0 <= exact_part <= 5, 0 <= part <= 5, (F64(part) - exact_part).abs() <= 6.1e-6
  require 0.3 <= exact_whole <= 4, 0.299 <= whole <= 4, (F64(whole) - exact_whole).abs() <= 1e-6

  claim (F64(part / whole) - exact_part / exact_whole).abs() <= 9e-5
}
