part of remedies

proof fn a_change_that_fits_is_a_remedy(before: Plan, mended: Int, changed: Farm) {
  require 0 <= mended < before.farms.size
  require has_the_same_machines(changed, before.farms[mended])
  require has_all(before.fitted_rows(), needed_by(changed.layout(before.drill())))

  spec remedy = Remedy { change: :rework(changed) }
  claim has_all(before.fitted_rows(), before.needs()[mended])
    or keeps_its_promise(remedy, before, mended)

  if has_all(before.fitted_rows(), before.needs()[mended]) { return }
  after = remedy.applied_to(before, mended)
  if not (after.fitted_rows() returns _ and after.needs() returns _) { return }
  prove after.drill() == before.drill()
  prove has_all(before.fitted_rows(), after.needs()[mended])
  prove every i, need in before.needs() {
    if i != mended { after.needs()[i] == need }
  }

  if before.shut_offs is :up_to(limit) {
    a_farm_that_joins_displaces_none(before.needs(), after.needs(), mended, limit)
  }
}
