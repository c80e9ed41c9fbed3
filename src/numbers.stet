// Rounding numbers for people to read and type.
import printf

// Rounds to three significant digits.
pub fn rounded(number: F64) -> F64 {
  require number.is_finite()

  printf.format_double(number, 'e', 2).to_float() else panic("a finite number reads back")
}

expect rounded(1234.5) == 1230.0
expect rounded(-0.00012351) == -0.000124
expect rounded(0.0) == 0.0
