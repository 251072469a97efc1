// The page's state: the cooperative, and the farm that's being looked at.
import ./rules/coop { Coop, max_farms, plan_for }
import ./rules/example { example_coop, new_farm }
import ./rules/farm { Farm }

pub var choices = example_coop()
var wanted_farm = 0

pub live drill = @choices.drill()
pub live fitted = @choices.fitted_rows()
pub live plans = @choices.farms.map(member => plan_for(member, @drill, @fitted))

pub live farm_index = min(@wanted_farm, @choices.farms.size - 1)
pub live plan = @plans[@farm_index]
pub live farm_name = @choices.name_of(@farm_index)

pub fn select_farm(index: Int) { @wanted_farm = index }

pub fn change(make_change: fn(edit Coop)) {
  var next = @choices
  make_change(edit next)
  @choices = next
}

pub fn change_farm(make_change: fn(edit Farm)) {
  index = @farm_index
  change(it => make_change(edit it.farms[index]))
}

pub fn add_farm() {
  count = @choices.farms.size
  if count >= max_farms { return }
  change(it => it.farms.push(new_farm()))
  select_farm(count)
}

pub fn remove_farm() {
  index = @farm_index
  if @choices.farms.size <= 1 { return }
  change(it => { _ = it.farms.remove(index) })
  select_farm(index)
}
