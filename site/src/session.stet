// The page's state: the plan, which the browser keeps, and the farm that's in view.
import storage
import extra/undo { History }
import widgets/dialog
import widgets/toasts
import ./rules/example { example_plan, new_farm }
import ./rules/farm { Farm }
import ./rules/pairing { pairings_for }
import ./rules/plan { Plan, max_farms }

var wanted_farm = 0
var history = History<Plan>.new()

// A gesture is a drag of a slider, or the typing of a name, and goes by the name of its control.
// These are the ones that the latest change and the next one are part of.
var latest_gesture: Text? = none
var next_gesture: Text? = none

live saved = storage.slot("tramlines", example_plan(), on.outside_change: follow_other_tab())

pub live plan = @saved.value
pub live unnamed = @plan.unnamed()
pub live drill = @plan.drill()
pub live fitted = @plan.fitted_rows()
live switching = @unnamed.switching()
pub live wiring = @switching.wiring
pub live group_count = @switching.groups
pub live pairings = pairings_for(@plan.farms, @drill, @fitted, @wiring)
pub live suited = @pairings.count(it => it.pattern.is_compatible())

pub live farm_index = min(@wanted_farm, @plan.farms.size - 1)
pub live pairing = @pairings[@farm_index]
pub live farm_name = @plan.name_of(@farm_index)
pub live is_example = @plan == example_plan()
pub live can_undo = @history.can_undo()

// The plan as of the last change, and how often a change has put another farm in view.
var last_plan = copy @plan
var newcomers = 0

// A view that keeps something about the farm in view has this key, so that the next starts clean.
pub live farm_key = "{@farm_index} {@newcomers}"

// Whether another tab has changed the number of farms since the member last did something here.
var has_count_changed = false

// They're probably in that other tab, so the notice waits for them, and is kept up to date.
task name_farm_in_view {
  run while @has_count_changed
  restart on @farm_name

  notice = "Another tab changed the number of farms. {@farm_name} is now in view."
  _ = await toasts.show_with_button(notice, "OK", kind: :warning, duration: 0s)
  @has_count_changed = false
}

// This is only for when the page opens, since a tab that's already open keeps the plan that it has.
task report_unreadable_plan {
  if not @saved.is_unreadable { return }
  toasts.show(
    "The saved plan couldn't be read, so the example took its place.",
    kind: :error,
    duration: 0s,
  )
}

pub fn select_farm(index: Int) {
  @wanted_farm = index
  @has_count_changed = false
}

// A tab that was frozen, or in the back/forward cache, hasn't heard what the others have saved.
pub fn catch_up() { @saved.read_again() }

// A change that was meant for an older plan could fall on the wrong farm, so it's turned down.
fn may_change(take shown: Plan) -> Bool {
  catch_up()
  if @plan == shown { return true }
  toasts.show(
    "That wasn't done, since another tab had changed the plan. Try it again.",
    kind: :warning,
  )
  false
}

// Asks before work is replaced. A yes holds only for the plan that the member was asked about.
pub fn is_agreed(question: Str, detail: Str, accept: Str) -> Bool {
  shown = copy @plan
  may_change(shown)
    and await dialog.confirm(
      question,
      detail: detail,
      accept: accept,
      decline: "Keep mine",
      is_destructive: true,
    )
    and may_change(shown)
}

// Returns false if the change was turned down.
pub fn change(make_change: fn(edit Plan)) -> ignorable Bool {
  gesture = @next_gesture.take()
  if not may_change(copy @plan) { return false }
  var next = copy @plan
  make_change(edit next)
  if next == @plan { return true }
  if gesture is none or gesture != @latest_gesture { @history.record(copy @plan) }
  @latest_gesture = gesture
  save(next)
  true
}

pub fn change_farm(make_change: fn(edit Farm)) {
  index = @farm_index
  change(it => make_change(edit it.farms[index]))
}

// Call this before each of a gesture's changes. They're one step to undo, until `end_gesture` or
// any other change.
pub fn continue_gesture(control: Str) { @next_gesture = control }

pub fn end_gesture() { @latest_gesture = none }

pub fn undo_change() {
  if not may_change(copy @plan) { return }
  end_gesture()
  var earlier = copy @plan
  if @history.undo(edit earlier) { save(earlier) }
}

fn save(next: Plan) {
  @saved.set(next)
  @has_count_changed = false
  note_change()
}

fn note_change() {
  if not is_same_farm(@farm_index, @last_plan, @plan) { @newcomers += 1 }
  @last_plan = copy @plan
}

// Whether a position holds the same farm as it did in an earlier plan. Farms have no ids, and Undo,
// a link or another tab hands over a whole plan, so this is a guess from what has changed.
fn is_same_farm(index: Int, earlier: Plan, later: Plan) -> Bool {
  was = earlier.farms.get(index) else return false
  now = later.farms.get(index) else return false
  if later.farms.size != earlier.farms.size {
    // Counting tells a farm from a twin that has moved into its place.
    return now == was and later.farms.count(it => it == was) == earlier.farms.count(it => it == was)
  }

  var renamed = copy earlier
  renamed.farms[index].name = now.name
  now.name == was.name or later == renamed
}

fn follow_other_tab() {
  // Undo mustn't take back what was done there.
  end_gesture()
  @history.clear()

  if @plan.farms.size != @last_plan.farms.size { @has_count_changed = true }
  note_change()
}

pub fn add_farm() {
  count = @plan.farms.size
  if count >= max_farms { return }
  if change(it => it.farms.push(new_farm())) { select_farm(count) }
}

// Returns whether the farm was removed.
pub fn remove_farm() -> Bool {
  index = @farm_index
  if @plan.farms.size <= 1 { return false }
  select_farm(index)
  change(it => { _ = it.farms.remove(index) })
}
