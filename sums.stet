// A helper for claims that add up only some of a list's items.

pub spec fn only_if(counts: Bool, amount: Int) -> Int {
  if counts { amount } else { 0 }
}
