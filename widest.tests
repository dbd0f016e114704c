import ./fixtures { law }

// Takes the trials of some conditions, as written and swapped, and returns the positions of those
// that stay. Each trial is a digit.
fn staying(conditions: [(Str, Str)]) -> List<Int> {
  reaches = conditions.map(((written, swapped)) => Reach {
    law: law("x * y = y * x if even(x)"),
    written: trials_in(written),
    swapped: trials_in(swapped),
  })

  widest_reaches(reaches).map(kept => {
    reaches.find_where(
      reach => reach.written.key() == kept.written.key()
        and reach.swapped.key() == kept.swapped.key()
    ) else panic("it's one of them")
  })
}

fn trials_in(digits: Str) -> BitSet { BitSet.of(digits.bytes.map(digit => Int(digit - '0'))) }

test "the wider stays, whichever has to be swapped to show it" {
  wide = each(("12", "3"), ("3", "12"))
  narrow = each(("1", "456"), ("456", "1"))
  expect staying([wide, narrow]) == [0] and staying([narrow, wide]) == [1]
}

test "two that only overlap both stay" { expect staying([("12", "34"), ("23", "14")]) == [0, 1] }

test "of two that are the same once one is swapped, the first stays" {
  expect staying([("1", "23"), ("23", "1")]) == [0]
}

test "of two that each cover the other with trials to spare, the first stays" {
  one = ("12", "3")
  other = ("1", "34")
  expect staying([one, other]) == [0] and staying([other, one]) == [0]
}

test "a swap shows which is wider, unless the same trials meet both as they're written" {
  expect staying([("1", "2"), ("23", "1")]) == [1]
  expect staying([("1", "2"), ("1", "23")]) == [0]
}

test "a condition isn't left out for one that's left out itself" {
  expect staying([("1", "9"), ("12", "3"), ("34", "8")]) == [2, 0]
}

test "one stays, even if each is narrower than the next" {
  expect staying([("1", "56"), ("12", "3"), ("34", "5")]) == [1]
}
