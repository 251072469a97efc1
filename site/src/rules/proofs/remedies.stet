part of remedies

proof fn a_change_that_fits_is_a_remedy(before: Plan, mended: Int, changed: Farm) {
  require 0 <= mended < before.farms.size
  require not has_all(before.fitted_rows(), before.needs()[mended])
  require changes_that_fit(before.farms[mended], before.drill(), before.fitted_rows()).has(changed)
  claim keeps_its_promise(Remedy { farm: changed }, before, mended)

  after = before.with_farm(mended, changed)
  if not (after.fitted_rows() returns _ and after.needs() returns _) { return }
  prove after.drill() == before.drill()
  prove has_all(before.fitted_rows(), after.needs()[mended])
  prove every i, need in before.needs() {
    if i != mended { after.needs()[i] == need }
  }

  if before.shut_offs is :up_to(limit) {
    a_farm_that_joins_displaces_none(before.needs(), after.needs(), mended, limit)
  }
}

proof fn a_checked_change_is_a_remedy(
  before: Plan,
  mended: Int,
  changed: Farm,
  needs: [List<Int>],
  placed: [Int],
) {
  require 0 <= mended < before.farms.size and has_the_same_machines(changed, before.farms[mended])
  require needs.size == before.farms.size and every i, need in needs {
    need == if i == mended { needed_by(changed.layout(before.drill())) } else { before.needs()[i] }
  }

  require before.shut_offs is :up_to(limit) and placed == best_fit(needs, limit)
  require suits_one_more(mended, before.needs(), before.fitted_rows(), needs, placed)
  claim keeps_its_promise(Remedy { farm: changed, shut_offs: placed.size }, before, mended)

  after = before.with_farm(mended, changed)
  if not (after.fitted_rows() returns _ and after.needs() returns _) { return }
  prove after.drill() == before.drill()
  prove after.needs() == needs
}
