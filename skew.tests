// The site and the rest are each given as (passed, failed).
fn standing_of(max_gap: Int, min_sample: Int, site: (Size, Size), rest: (Size, Size)) -> Standing {
  rule = SkewRule { max_gap, min_sample }
  rule.standing(Tally { passed: site.0, failed: site.1 }, Tally { passed: rest.0, failed: rest.1 })
}

test "a gap has to be exceeded, and not just reached" {
  expect standing_of(1000, 10, (8, 2), (27, 3)) == :in_line
  expect standing_of(999, 10, (8, 2), (27, 3)) == :low
  expect standing_of(1000, 10, (27, 3), (8, 2)) == :in_line
  expect standing_of(999, 10, (27, 3), (8, 2)) == :high
}

test "yields aren't rounded" {
  expect standing_of(3333, 1, (2, 1), (3, 0)) == :low
  expect standing_of(3334, 1, (2, 1), (3, 0)) == :in_line
  expect standing_of(0, 1, (1, 2), (100, 200)) == :in_line
}

test "both the site and the rest need the minimum sample" {
  expect standing_of(1000, 10, (0, 10), (10, 0)) == :low
  expect standing_of(1000, 10, (0, 9), (99, 0)) == :too_few
  expect standing_of(1000, 10, (0, 99), (9, 0)) == :too_few
  expect standing_of(0, 1, (0, 0), (0, 0)) == :too_few
}

test "the widest gap allows anything" { expect standing_of(10_000, 1, (0, 5), (5, 0)) == :in_line }

test "one die tells two yields apart, even at the largest counts" {
  half = 1 << 55
  expect standing_of(0, 1, (half - 1, 1), (half, 0)) == :low
  expect standing_of(9999, 1, (half, 0), (0, half)) == :high
}

test "a rule needs a gap from 0 to 100%, and a sample" {
  expect SkewRule { max_gap: each(0, 10_000), min_sample: 1 }.is_valid()
  expect not SkewRule { max_gap: each(-1, 10_001), min_sample: 1 }.is_valid()
  expect not SkewRule { max_gap: 1000, min_sample: each(0, -1) }.is_valid()
}
