// Turns proportions into whole numbers of symbols.

// Says that each count differs by less than one from its exact share of all the counts. Both sides
// are multiplied by the sum of the shares, to avoid fractions.
pub spec fn are_in_proportion(counts: [Int], shares: [u32]) -> Bool {
  counts.size == shares.size and every i in 0..shares.size {
    is_within_one(counts[i], counts.sum(), shares[i], shares.sum())
  }
}

pub spec fn is_within_one(count: Int, total: Int, share: Int, whole: Int) -> Bool {
  (count - 1) * whole < total * share < (count + 1) * whole
}

// Splits `total` in proportion to `shares`. What one count loses to rounding is carried to the
// next.
pub fn apportion(total: Size, shares: [u32]) -> List<Int> {
  require shares.any(share => share > 0)

  claim result.sum() == total and are_in_proportion(result, shares)

  // No count is negative, and a symbol that wasn't asked for doesn't appear.
  claim every i in 0..shares.size { result[i] >= 0 and (shares[i] > 0 or result[i] == 0) }

  whole = sum_of(shares)
  half = whole / 2
  var counts = List<Int>(), carry = half
  for at, share in shares {
    invariant 0 <= carry < whole
      and counts.sum() * whole + carry == half + total * shares[..at].sum()
    invariant counts.size == at
    invariant every i in 0..at { is_within_one(counts[i], total, shares[i], whole) }

    due = total * share + carry
    counts.push(due / whole)
    carry = due % whole
  }

  counts
}

pub fn sum_of(shares: [u32]) -> Int {
  claim result == shares.sum()

  shares.sum(share => Int(share))
}
