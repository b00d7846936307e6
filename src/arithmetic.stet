// What the library of big numbers lacks.
import big { Nat }

pub fn quotient(dividend: Nat, divisor: Nat) -> Nat {
  require not divisor.is_zero()

  (dividend.div_rem(divisor) else panic("the divisor isn't zero")).quotient
}
