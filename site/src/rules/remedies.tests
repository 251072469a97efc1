import ./coop { Coop, plan_for }
import ./example { example_coop }
import ./farm { Spacing }
import ./helpers { DrawnCoop }
import ./model
import ./sowing { Side }

type HalfMeters = Int where 4 <= it <= 18
type FewShutOffs = Int where 4 <= it <= 24

fn verdicts(coop: Coop) -> List<Bool> {
  fitted = coop.fitted_rows()
  coop.farms.map(farm => plan_for(farm, coop.drill(), fitted).pattern.is_compatible())
}

// Taking a remedy has the page place the shut-offs afresh, which mustn't undo it.
test "a remedy mends its own farm and costs no other" (
  half_meters: HalfMeters,
  limit: FewShutOffs,
) {
  take_each_remedy(Coop {
    ..example_coop(),
    drill_width: half_meters * 500,
    shut_offs: :up_to(limit),
  })
}

test "so does one in any other cooperative, whoever places its shut-offs" (drawn: DrawnCoop) {
  coop = drawn.coop()
  take_each_remedy(coop)
  take_each_remedy(Coop { ..copy coop, shut_offs: :on_rows(coop.fitted_rows()) })
}

fn take_each_remedy(coop: Coop) {
  before = verdicts(coop)
  for index, farm in coop.farms {
    if before[index] { continue }
    var expected = copy before
    expected[index] = true
    for changed in remedies(farm, coop.drill(), coop.fitted_rows()) {
      var mended = copy coop
      mended.farms[index] = changed
      expect verdicts(mended) == expected
    }
  }
}

// Offering nothing would keep every claim.
test "each distance between lanes that can work is offered, just once" (drawn: DrawnCoop) {
  coop = drawn.coop()
  (drill, fitted) = (coop.drill(), coop.fitted_rows())
  for farm in coop.farms {
    offered = remedies(farm, drill, fitted).map(changed => changed.lane_spacing(drill))
    for spacing in Spacing.all {
      for opening in Opening.all {
        for edge in Side.all {
          tried = Farm { ..copy farm, spacing, opening, edge }.layout(drill)
          if pattern_of(tried, fitted).is_compatible() {
            expect offered.count(it => it == tried.spacing) == 1
          }
        }
      }
    }
  }
}

// A half pass takes a shutter that the drill may lack, and starting from the other side is free.
test "a farm's choice of first pass is overruled only if it works from neither side" (
  drawn: DrawnCoop,
) {
  coop = drawn.coop()
  drill = coop.drill()
  for farm in coop.farms {
    turned = Farm { ..copy farm, edge: farm.edge.opposite() }
    for opening in Opening.all {
      fitted = model.needs(turned, drill) + model.needs(Farm { ..copy farm, opening }, drill)
      expect remedies(farm, drill, fitted)[0].opening == farm.opening
    }
  }
}
