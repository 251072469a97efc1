import ./example { example_plan }
import ./farm { Spacing }
import ./helpers { DrawnPlan, verdicts_by_driving, verdicts_by_pattern }
import ./model
import ./plan { Plan }
import ./sowing { Side }

type HalfMeters = Int where 4 <= it <= 18
type ExampleLimit = Int where 4 <= it <= 24

// Taking a remedy has the page place the shut-offs afresh, which mustn't undo it.
test "a remedy in the example mends its own farm and costs no other, with any drill and limit" (
  half_meters: HalfMeters,
  limit: ExampleLimit,
) {
  take_each_remedy(Plan {
    ..example_plan(),
    drill_width: half_meters * 500,
    shut_offs: :up_to(limit),
  })
}

test "a remedy in any plan mends its own farm and costs no other, whoever places the shut-offs" (
  drawn: DrawnPlan,
) {
  plan = drawn.plan()
  take_each_remedy(plan)
  take_each_remedy(Plan { ..copy plan, shut_offs: :on_rows(plan.fitted_rows()) })
}

fn take_each_remedy(plan: Plan) {
  before = verdicts_by_pattern(plan)
  for index in 0..plan.farms.size {
    if before[index] { continue }
    var expected = copy before
    expected[index] = true
    for remedy in remedies(plan, index) {
      mended = remedy.applied_to(plan, index)
      expect mended.fitted_rows().size == (remedy.count_in_all else plan.fitted_rows().size)
      if remedy.change is :fit_more(_) {
        expect verdicts_by_pattern(mended)[index]
        continue
      }

      expect verdicts_by_pattern(mended) == expected
      expect mended.fitted_rows().size <= plan.limit_or_number_placed()
    }
  }
}

// Those that take no more shut-offs. They're found even for a farm that's compatible already.
fn changes_that_fit(plan: Plan, index: Int) -> List<Farm> {
  found = reworkings(plan, plan.placing(), index)
  found.filter(it => it.count_in_all is none).filter_map(it => it.reworked_farm())
}

// Offering nothing would keep every claim.
test "each distance between lanes that works with the present shut-offs is found, just once" (
  drawn: DrawnPlan,
) {
  plan = drawn.plan()
  (drill, fitted) = (plan.drill(), plan.fitted_rows())
  for index, farm in plan.farms {
    offered = changes_that_fit(plan, index).map(changed => changed.lane_spacing(drill))
    for spacing in Spacing.all {
      for opening in Opening.all {
        for edge in Side.all {
          tried = Farm { ..copy farm, spacing, opening, edge }.layout(drill)
          if pattern_of(tried, fitted).is_compatible() {
            expect offered.count(it => it == tried.spacing) == 1
          }
        }
      }
    }
  }
}

// A half pass takes a shutter that the drill may lack, and starting from the other side is free.
test "a farm's choice of first pass is overruled only if it works from neither side" (
  drawn: DrawnPlan,
) {
  plan = drawn.plan()
  drill = plan.drill()
  for farm in plan.farms {
    turned = Farm { ..copy farm, edge: farm.edge.opposite() }
    for opening in Opening.all {
      fitted = model.needs(turned, drill) + model.needs(Farm { ..copy farm, opening }, drill)
      alone = Plan { ..copy plan, shut_offs: :on_rows(fitted), farms: [farm] }
      expect changes_that_fit(alone, 0)[0].opening == farm.opening
    }
  }
}

// Each way to set the farm's three choices that would mend it and change no other verdict.
fn changes_that_work(plan: Plan, index: Int) -> List<Farm> {
  var found = List<Farm>(), wanted = verdicts_by_driving(plan), after = copy plan
  wanted[index] = true
  for spacing in plan.farms[index].spacings() {
    for opening in Opening.all {
      for edge in Side.all {
        after.farms[index] = Farm { ..copy plan.farms[index], spacing, opening, edge }
        if verdicts_by_driving(after) == wanted { found.push(copy after.farms[index]) }
      }
    }
  }

  found
}

test "each distance has one offer just if a member could make it work, and it's the preferred one" (
  drawn: DrawnPlan,
  is_by_hand: Bool,
  pick: u8,
) {
  var plan = drawn.plan()
  if is_by_hand { plan.toggle_shut_off(1) }
  index = Int(pick) % plan.farms.size
  if verdicts_by_driving(plan)[index] { return }
  (farm, drill, fitted) = (plan.farms[index], plan.drill(), plan.fitted_rows())
  preferred = changes_that_work(plan, index).sorted_by(
    it => (
      not model.is_suited(it, drill, fitted),
      it.spacing != farm.spacing_in_use(),
      Int(it.spacing),
      it.opening != farm.opening,
      Int(it.opening),
      it.edge != farm.edge,
    )
  )

  var expected = List<Farm>()
  for changed in preferred {
    apart = model.lane_spacing(changed, drill)
    if not expected.any(it => model.lane_spacing(it, drill) == apart) { expected.push(changed) }
  }

  expect remedies(plan, index).filter_map(it => it.reworked_farm()) == expected
}
