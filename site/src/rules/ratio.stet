// Every average and share is one exact count divided by another.

// Whether a figure is one count divided by another, as floats divide, or is none for want of any.
pub spec fn is_quotient(figure: F64?, part: Int, whole: Int) -> Bool {
  value = figure else return whole == 0
  whole != 0 and identical(value, F64(part) / F64(whole))
}

pub fn ratio(part: Int, whole: Int) -> F64? {
  claim is_quotient(result, part, whole)
  claim if 0 <= part <= whole and result is some(share) { 0.0 <= share <= 1.0 }

  if whole == 0 { return none }
  F64(part) / F64(whole)
}
