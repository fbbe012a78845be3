// Empties a site's streak, and returns each fail as (index, bin).
fn pop_all(edit streaks: Streaks, site: Size) -> List<(Int, Int)> {
  var popped = List<(Int, Int)>()
  while streaks.length(site) > 0 {
    Fail { index, bin } = streaks.pop(site)
    popped.push((index, bin))
  }

  popped
}

test "each site gets its own fails back, from the latest" {
  var streaks = Streaks.new(site_count: 2, map_size: 5)
  for turn, index in [3, 0, 4, 1, 2] { streaks.push(turn % 2, Fail { index, bin: 10 + turn }) }

  expect pop_all(edit streaks, 0) == [(2, 14), (4, 12), (3, 10)]
  expect pop_all(edit streaks, 1) == [(1, 13), (0, 11)]
}

test "a streak that has ended isn't part of the next" {
  var streaks = Streaks.new(site_count: 2, map_size: 3)
  streaks.push(0, Fail { index: 0, bin: 7 })
  streaks.push(1, Fail { index: 1, bin: 8 })
  streaks.end(0)
  streaks.push(0, Fail { index: 2, bin: 9 })

  expect pop_all(edit streaks, 0) == [(2, 9)]
  expect pop_all(edit streaks, 1) == [(1, 8)]
}

test "a die's old link isn't followed once it joins another streak" {
  var streaks = Streaks.new(site_count: 2, map_size: 3)
  for index in 0..3 { streaks.push(0, Fail { index, bin: 7 }) }
  if each(true, false) { streaks.end_all() } else { _ = pop_all(edit streaks, 0) }

  for index in [2, 1] { streaks.push(1, Fail { index, bin: 8 }) }
  expect pop_all(edit streaks, 0) == []
  expect pop_all(edit streaks, 1) == [(1, 8), (2, 8)]
}
