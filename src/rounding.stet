// Turns exact fractions of an amount into whole cents, by the largest remainder method.
//
// A share's exact value is `amount * weight / whole`. Everything here counts in cents.

// Whether `cents` is `numerator / whole`, rounded down or up.
pub spec fn is_rounding(cents: Int, numerator: Int, whole: Int) -> Bool {
  numerator - whole < cents * whole < numerator + whole
}

// Whether no share got a leftover cent while one with a larger remainder, or an earlier one with
// the same remainder, went without.
pub spec fn favors_largest_remainders(
  shares: [Int],
  amount: Int,
  weights: [Int],
  whole: Int,
) -> Bool {
  whole > 0 and shares.size == weights.size and every i in 0..weights.size {
    every j in 0..weights.size {
      if shares[i].abs() > amount.abs() * weights[i] / whole
          and shares[j].abs() == amount.abs() * weights[j] / whole {
        amount.abs() * weights[i] % whole > amount.abs() * weights[j] % whole
          or (amount.abs() * weights[i] % whole == amount.abs() * weights[j] % whole and i < j)
      }
    }
  }
}

// Returns a share of `amount` for each weight, so that they add up to `total`.
//
// If the weights make up the whole, `total` is the amount. If they're only a portion of it, `total`
// is what an earlier call gave that portion.
pub fn round_shares(amount: Int, weights: [Size], whole: Size, total: Int) -> List<Int> {
  proved require whole > 0 and weights.sum() <= whole
  proved require is_rounding(total, amount * weights.sum(), whole)
  claim result.size == weights.size and result.sum() == total
  claim every i in 0..weights.size { is_rounding(result[i], amount * weights[i], whole) }
  claim favors_largest_remainders(result, amount, weights, whole)

  if amount >= 0 { return round_charges(amount, weights, whole, total) }
  round_charges(-amount, weights, whole, -total).map(cents => -cents)
}

fn round_charges(amount: Int, weights: [Size], whole: Size, total: Int) -> List<Int> {
  proved require amount >= 0 and whole > 0 and weights.sum() <= whole
  proved require is_rounding(total, amount * weights.sum(), whole)
  claim result.size == weights.size and result.sum() == total
  claim every i in 0..weights.size { is_rounding(result[i], amount * weights[i], whole) }
  claim favors_largest_remainders(result, amount, weights, whole)

  var shares = List<Int>(), remainders = List<Int>()
  for at, weight in weights {
    invariant shares.size == at and remainders.size == at
    invariant shares.sum() * whole + remainders.sum() == amount * weights[..at].sum()
    invariant every i in 0..at {
      shares[i] == amount * weights[i] / whole and remainders[i] == amount * weights[i] % whole
    }

    exact = i128(amount) * weight
    shares.push(Int(exact / whole))
    remainders.push(Int(exact % whole))
  }

  leftover = total - shares.sum()
  proof leftover_is_covered(remainders, whole, leftover)
  gets_cent = pick_largest(remainders, leftover)
  spec floors = shares
  for at in 0..shares.size {
    invariant every i in 0..shares.size {
      shares[i] == floors[i] + (if i < at and gets_cent[i] { 1 } else { 0 })
    }

    if gets_cent[at] { shares[at] += 1 }
  }

  shares
}

// Marks the `count` largest remainders. Of equal ones, it takes the earliest.
fn pick_largest(remainders: [Int], count: Int) -> List<Bool> {
  proved require 0 <= count <= remainders.count(remainder => remainder > 0)
  claim result.size == remainders.size and result.count(is_picked => is_picked) == count
  claim every i in 0..result.size {
    if result[i] { remainders[i] > 0 }
  }

  claim every i in 0..result.size {
    every j in 0..result.size {
      if result[i] and not result[j] {
        remainders[i] > remainders[j] or (remainders[i] == remainders[j] and i < j)
      }
    }
  }

  if count == 0 { return List.filled(remainders.size, false) }
  cutoff = nth_largest(remainders, count)
  places_at_cutoff = count - remainders.count(remainder => remainder > cutoff)
  var picked = List<Bool>(), ties = 0
  for at, remainder in remainders {
    invariant picked.size == at and ties == remainders[..at].count(each => each == cutoff)
    invariant picked.count(is_picked => is_picked)
      == remainders[..at].count(each => each > cutoff) + min(ties, places_at_cutoff)
    invariant every i in 0..at {
      if picked[i] {
        remainders[i] >= cutoff
      } else {
        remainders[i] < cutoff or (remainders[i] == cutoff and ties >= places_at_cutoff)
      }
    }

    invariant every i in 0..at {
      every j in 0..at {
        if picked[i] and not picked[j] and remainders[i] == remainders[j] { i < j }
      }
    }

    picked.push(remainder > cutoff or (remainder == cutoff and ties < places_at_cutoff))
    if remainder == cutoff { ties += 1 }
  }

  picked
}

fn nth_largest(values: [Int], n: Int) -> Int {
  proved require 1 <= n <= values.size
  claim values.count(value => value > result) < n <= values.count(value => value >= result)

  sorted = values.sorted()
  at = sorted.size - n
  sorted[at]
}

// There are never more leftover cents than shares that lost something by being rounded down.
proof fn leftover_is_covered(remainders: [Int], whole: Int, leftover: Int) {
  require whole > 0, every remainder in remainders { 0 <= remainder < whole }
  require is_rounding(leftover, remainders.sum(), whole)
  claim 0 <= leftover <= remainders.count(remainder => remainder > 0)

  sum_is_bounded(remainders, whole)
}

proof fn sum_is_bounded(remainders: [Int], whole: Int) {
  require every remainder in remainders { 0 <= remainder < whole }
  claim 0 <= remainders.sum() <= whole * remainders.count(remainder => remainder > 0)

  if remainders.size > 0 { sum_is_bounded(remainders[..remainders.size - 1], whole) }
}
