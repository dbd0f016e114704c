// A comparison with a tolerance may cost a search some laws, but never gives or passes a false one.

import laws { Lab }
import ./amounts { Amounts, amounts_lab, drawn }

const commuting = "discount(vat(a)) = vat(discount(a))"

// Amounts within a cent are the same.
fn rounding_lab(seed: Int, limit: Int) -> Lab<Amounts> {
  amounts_lab("vat discount", "", drawn(seed, limit), Amounts { way: :usual, tolerance: 1 })
}

test "a replay passes the laws that were given and one that may be missed, but no false one" {
  set_time_limit(120s)
  lab = rounding_lab(each(1..=100), 100)
  kept = "{lab.discover()}\n{commuting}\ndiscount(a) = a"
  expect lab.replay_all(kept).map(shown => "{shown.law}") == ["discount(a) = a"]
}

// This is README.md's advice.
test "the law isn't missed if the amounts are spread far wider than the tolerance" {
  set_time_limit(120s)
  expect "{rounding_lab(each(1..=100), 10_000).discover()}".lines().has(commuting)
}
