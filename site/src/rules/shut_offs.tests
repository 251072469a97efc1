import ./helpers { DrawnDrill, DrawnFarm, drill_3m, drill_4m, farm_of }
import ./model

test "a farm needs every row that it ever closes" {
  expect needed_by(farm_of(24_000).layout(drill_3m)) == [4, 5, 6, 19, 20, 21]
  expect needed_by(farm_of(18_000).layout(drill_4m)) == [1, 2, 15, 16, 17, 18, 31, 32]
}

test "a farm needs the rows that run over a wheel's mark when the field is driven" (
  drawn_drill: DrawnDrill,
  drawn_farm: DrawnFarm,
) {
  (farm, drill) = (drawn_farm.farm(), drawn_drill.drill())
  expect needed_by(farm.layout(drill)) == model.needs(farm, drill)
}

test "two farms that share rows beat one that's cheaper alone" {
  needs: List<List<Int>> = [[9], [1, 2, 3], [2, 3, 4]]
  expect best_fit(needs, 0) == []
  expect best_fit(needs, 3) == [9]
  expect best_fit(needs, 5) == [1, 2, 3, 4, 9]
  expect best_fit([[8, 9], [1, 2, 3], [2, 3, 4]], 4) == [1, 2, 3, 4]
}

test "a tie between placings goes to the farm that's listed first" {
  expect best_fit([[5, 6], [1, 2]], 2) == [5, 6]
}

type UnderEight = Int where 0 <= it < 8

test "no other placing suits more farms, or as many with fewer shut-offs" (
  drawn: List<Set<UnderEight>>,
  limit: UnderEight,
) {
  all_rows = List.filled_by(8, row => Int(row))
  needs = drawn.map(rows => all_rows.filter(row => rows.has(row)))
  var best = (0, -99)
  for bits in 0..256 {
    rows = all_rows.filter(row => (bits >> row) % 2 == 1)
    if rows.size <= limit and score(needs, rows) > best { best = score(needs, rows) }
  }

  expect score(needs, best_fit(needs, limit)) == best
}

fn score(needs: [List<Int>], rows: [Int]) -> (Int, Int) {
  (needs.count(need => need.all(row => rows.has(row))), -rows.size)
}
