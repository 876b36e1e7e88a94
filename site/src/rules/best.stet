// The fewest foldings in which a design has been delivered, as far as what's kept can be trusted.

// A par can't be beaten, so a best that's below it has been damaged.
pub fn believed(kept: Int?, par: Int) -> Int? {
  claim every best: Int { (result == best) == (kept == best and best >= par) }

  if kept is some(best) and best >= par { best } else { none }
}

pub fn after_delivery(kept: Int?, foldings: Int, par: Int) -> Int {
  min(foldings, believed(kept, par) else foldings)
}
