fn with_willing(needed: Target, confirmed: Size, shallow: Size, deep: Size) -> Tally {
  Tally { needed, confirmed, shallow: Pool { willing: shallow }, deep: Pool { willing: deep } }
}

test "a yes completes a pair only if an owner of the other depth has no counterpart" {
  expect with_willing(2, 0, 1, 0).worth(:deep) is :completes_pair
  expect with_willing(2, 0, 0, 1).worth(:shallow) is :completes_pair
  expect with_willing(2, 0, 1, 0).worth(:shallow) is :starts_pair
  expect with_willing(2, 0, 0, 0).worth(:deep) is :starts_pair
  expect with_willing(2, 0, 1, 1).worth(:deep) is :starts_pair
}

test "a yes is a spare once the neighborhood has enough of that depth" {
  expect with_willing(1, 0, 1, 0).worth(:shallow) is :spare
  expect with_willing(1, 1, 3, 0).worth(:deep) is :spare
  expect with_willing(2, 1, 3, 1).worth(:deep) is :spare
  expect with_willing(0, 0, 3, 0).worth(:deep) is :spare
}

test "spare pairs don't count toward the target" {
  tally = with_willing(2, 3, 0, 0)
  expect tally.filled() == 2 and tally.missing() == 0
}
