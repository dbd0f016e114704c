test "the original's laws pass on it, and catch the bug" {
  kept = "{lab_for(:original).discover(Options { max_size: 5 })}"
  expect kept.lines().has("turn(mirror(turn(p))) = mirror(p)")
  expect lab_for(:original).replay_all(kept) == []
  expect lab_for(:buggy).replay_all(kept).map(counterexample => "{counterexample.law}")
    == ["slide(d + e, p) = slide(d, slide(e, p))"]
}
