// The buttons that would make the farm in view compatible.
import ../rules/farm { Layout }
import ../rules/plan { Plan }
import ../rules/remedies { Remedy, remedies }
import ../session
import ../words
import ./clicks { ButtonWithFigures }
import ./remedy_words { costs_of, label_of }

// `layout` is the farm's as it stands.
pub view Remedies(layout: Layout) {
  // They're found without the farms' names, so that typing one starts no search.
  live found = remedies(session.unnamed, session.farm_index)

  <div class="remedies" role="group" aria-label="Ways to make it fit">
    <span>"To make it fit:"</span>
    // There's one for each distance between lanes, and one that fits more shut-offs.
    for remedy in @found key (remedy.reworked_farm()?.lane_spacing(session.drill) else 0) {
      <Offer
        label={label_of(remedy, layout)}
        costs={costs_of(remedy, layout)}
        after={remedy.applied_to(session.unnamed, session.farm_index)}
        on.choose={take_remedy(remedy)}
      />
    }
  </div>
}

fn take_remedy(remedy: Remedy) {
  index = session.farm_index
  session.change(it => it = remedy.applied_to(it, index))
}

// `after` is the plan as a remedy would leave it, which may be wired afresh.
view Offer(label: Str, costs: Str, after: Plan, on.choose) {
  live worst = after.worst_loss().map(loss => words.loss(loss))

  <ButtonWithFigures
    figures="{label} {costs} {@worst else ""}"
    class="plain remedy"
    on.click={on.choose()}
  >
    <b>{label}</b>
    <small>{costs}</small>
    if @worst is some(loss) {
      <small class="worst">"Worst loss at a compatible farm: {loss}"</small>
    }
  </ButtonWithFigures>
}
