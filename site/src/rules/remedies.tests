import ./coop { Coop, plan_for }
import ./example { example_coop }

type HalfMeters = Int where 4 <= it <= 18
type FewShutOffs = Int where 4 <= it <= 24

fn verdicts(coop: Coop) -> List<Bool> {
  fitted = coop.fitted_rows()
  coop.farms.map(farm => plan_for(farm, coop.drill(), fitted).pattern.is_compatible())
}

// Taking a remedy has the page place the shut-offs afresh, which mustn't undo it.
test "a remedy mends its own farm and costs no other" (
  half_meters: HalfMeters,
  limit: FewShutOffs,
) {
  coop = Coop { ..example_coop(), drill_width: half_meters * 500, shut_offs: :up_to(limit) }
  before = verdicts(coop)
  index = before.find(false) else return
  var expected = before
  expected[index] = true
  for changed in remedies(coop.farms[index], coop.drill(), coop.fitted_rows()) {
    var mended = copy coop
    mended.farms[index] = changed
    expect verdicts(mended) == expected
  }
}
