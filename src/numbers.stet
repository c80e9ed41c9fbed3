// Numbers as people read and type them.
import decimal
import printf

// Rounds to three significant digits.
pub fn rounded(number: F64) -> F64 {
  require number.is_finite()

  printf.format_double(number, 'e', 2).to_float() else panic("a finite number reads back")
}

expect rounded(1234.5) == 1230.0
expect rounded(-0.00012351) == -0.000124
expect rounded(0.0) == 0.0

// The largest of 1, 2 or 5 times a power of ten that isn't above `number`, give or take rounding.
pub fn round_number_below(number: F64) -> F64 {
  require number > 0.0 and number.is_finite()

  power = (10.0).pow(rounded(number).log10().floor())
  digits = rounded(rounded(number) / power)
  rounded(power * if digits >= 5.0 { 5.0 } else if digits >= 2.0 { 2.0 } else { 1.0 })
}

expect [0.001, 0.0199, 0.2, 4.9, 5.0, 999.0, 1000.0].map(number => round_number_below(number))
  == [0.001, 0.01, 0.2, 2.0, 5.0, 500.0, 1000.0]

// Adds numbers digit by digit, as they're written, so that 0.7 and 0.1 come to exactly 0.8.
pub fn written_sum(numbers: [F64]) -> F64 {
  require numbers.all(number => number.is_finite() and number >= 0.0)

  terms = numbers.map(number => {
    (decimal.split("{number}") else panic("a finite number reads back")).significant()
  })

  lowest_power = terms.map(((_, power)) => power).min() else return 0.0

  var columns = List<Int>()
  for (digits, power) in terms {
    first = power - lowest_power
    columns.grow_to(first + digits.size, 0)
    for at, digit in digits.bytes.reversed() { columns[first + at] += digit - '0' }
  }

  var sum = "", carry = 0
  for column in columns {
    carry += column
    sum = "{carry % 10}{sum}"
    carry /= 10
  }

  "{carry}{sum}e{lowest_power}".to_float() else panic("the sum is finite")
}

expect written_sum([0.7, 0.1]) == 0.8 and written_sum(List.filled(1000, 0.1)) == 100.0
expect written_sum([]) == 0.0 and written_sum([-0.0, 0.0]) == 0.0
expect written_sum([1e12, 1e-12, 0.0, 0.25]) == 1000000000000.25

test "a number is its own sum" (number: F64) {
  if number.is_finite() { expect written_sum([number.abs()]) == number.abs() }
}

// Prints up to six significant digits, so a rounded number is printed exactly. Adding 0 turns a
// negative zero into a plain one.
pub fn text(number: F64) -> Text { printf.format_double(number + 0.0, 'g', 6) }

expect [0.1 * 3.0, -0.0, 45700.0, 1.23e-7].map(number => text(number))
  == ["0.3", "0", "45700", "1.23e-07"]

// Like `text`, with more digits if rounding would take the number into the range or out of it.
pub fn text_beside(number: F64, low: F64, high: F64) -> Text {
  for digits in 6..=17 {
    printed = printf.format_double(number + 0.0, 'g', digits)
    shown = printed.to_float() else panic("a finite number reads back")
    if (low <= shown <= high) == (low <= number <= high) { return printed }
  }

  panic("17 digits are exact")
}

// Prints a rounded number for someone to type in.
pub fn exact_text(number: F64) -> Text {
  claim result.to_float() == number

  printed = text(number)
  if printed.to_float() != number { panic("a rounded number is printed exactly") }
  printed
}

// Prints a number that wasn't rounded, with as many digits as it takes.
pub fn unrounded_text(number: F64) -> Text {
  claim result.to_float() == number

  printed = "{number}"
  if printed.to_float() != number { panic("a finite number reads back") }
  printed
}

expect [0.1, -0.0, 0.99999999, 5e-324].map(number => unrounded_text(number))
  == ["0.1", "0", "0.99999999", "5e-324"]

test "every rounded number from 1e-60 to 1e60 is printed exactly" {
  sign = each("", "-")
  for exponent in -62..=58 {
    for digits in 100..1000 {
      number = "{sign}{digits}e{exponent}".to_float() else panic("it's a number")
      expect rounded(number * 1.0001) == number
      expect exact_text(number).to_float() == number
    }
  }
}
