// Fractions of big integers, for tests that have to tell which side of a real number a float is on.
import big { Integer }
import ./interval { Interval }

pub data Fraction { top: Integer, bottom: Integer }  // The bottom is above zero.

pub fn whole(n: Int) -> Fraction {
  Fraction { top: Integer.from_int(n), bottom: Integer.from_int(1) }
}

pub fn of(x: F64) -> Fraction {
  (part, exponent) = x.frexp()
  digits = part.ldexp(53).to_int() else panic("only a finite float is a fraction")
  scaled(digits, 2, exponent - 53)
}

pub fn decimal(digits: Int, exponent: Int) -> Fraction { scaled(digits, 10, exponent) }

fn scaled(digits: Int, base: Int, exponent: Int) -> Fraction {
  Fraction {
    top: Integer.from_int(base).pow(max(exponent, 0)).mul_int(digits),
    bottom: Integer.from_int(base).pow(max(-exponent, 0)),
  }
}

pub fn Fraction.plus(self, other: Fraction) -> Fraction {
  Fraction {
    top: @top.mul(other.bottom).add(other.top.mul(@bottom)),
    bottom: @bottom.mul(other.bottom),
  }
}

pub fn Fraction.minus(self, other: Fraction) -> Fraction { @plus(other.times(whole(-1))) }

pub fn Fraction.times(self, other: Fraction) -> Fraction {
  Fraction { top: @top.mul(other.top), bottom: @bottom.mul(other.bottom) }
}

pub fn Fraction.over(self, divisor: Fraction) -> Fraction {
  if divisor.top.is_zero() { panic("a fraction was divided by zero") }
  @times(Fraction { top: divisor.bottom.mul_int(divisor.top.sign()), bottom: divisor.top.abs() })
}

pub fn Fraction.is_at_most(self, other: Fraction) -> Bool { @minus(other).top.sign() <= 0 }

pub fn Fraction.is_in(self, interval: Interval) -> Bool {
  (interval.low == -F64.infinity() or of(interval.low).is_at_most(self))
    and (interval.high == F64.infinity() or @is_at_most(of(interval.high)))
}

// This is short of π by less than 1e-50.
pub fn pi() -> Fraction {
  top = Integer.parse_decimal("314159265358979323846264338327950288419716939937510")
    else panic("these are digits")
  Fraction { top, bottom: Integer.from_int(10).pow(50) }
}

// Taylor series stop here, which leaves out less than 1e-50 for arguments from -40 to 40.
const highest_power = 200

pub fn Fraction.exp(self) -> Fraction {
  var sum = whole(1)
  for n in reverse 1..=highest_power { sum = whole(1).plus(@over(whole(n)).times(sum)) }
  sum
}

pub fn Fraction.one_minus_x_cot_x(self) -> Fraction {
  square = @times(self)
  var cos = whole(1), sin_over_x = whole(1)
  for half in reverse 1..=highest_power / 2 {
    n = 2 * half
    cos = whole(1).minus(square.over(whole(n * (n - 1))).times(cos))
    sin_over_x = whole(1).minus(square.over(whole(n * (n + 1))).times(sin_over_x))
  }

  whole(1).minus(cos.over(sin_over_x))
}

expect of(0.1).top.divide_to_float(of(0.1).bottom) == 0.1
expect not of(0.1).is_at_most(decimal(1, -1))
expect decimal(2718281828459045235, -18).is_at_most(whole(1).exp())
expect whole(1).exp().is_at_most(decimal(2718281828459045236, -18))
