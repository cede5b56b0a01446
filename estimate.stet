// A predicted size beside its tolerance. Steps, gaps and the lean are all judged here.

// The true size is within `uncertainty` of `predicted`. All three are in micrometers.
pub data Estimate { predicted: Int, uncertainty: Int, tolerance: Int }

// How far over its tolerance the true size could be, or 0 if it's surely within it.
pub fn Estimate.excess(self) -> Int { max(@predicted + @uncertainty - @tolerance, 0) }

pub fn Estimate.passes(self) -> Bool {
  claim result == (@predicted + @uncertainty <= @tolerance)

  @excess() == 0
}

// The square of the share of the tolerance that may be used. Squaring makes two middling fits
// better than a perfect one and a marginal one.
pub fn Estimate.cost(self) -> F64 {
  share = F64(@predicted + @uncertainty) / F64(@tolerance)
  share * share
}
