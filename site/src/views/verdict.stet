// Whether the selected farm is compatible, and if it isn't, why.
import icons { Icon }
import ../rules/coop { Plan }
import ../words

pub view Verdict(plan: Plan) {
  live is_compatible = plan.pattern.is_compatible()

  <div class="verdict" class.bad={not @is_compatible}>
    <Icon name={if @is_compatible { icons.circle_check } else { icons.octagon_x }}/>
    <p role="status">
      if @is_compatible {
        <strong>"Compatible. "</strong>
        "Every wheel runs in an unsown lane, through the full repeat of {plan.pattern.repeat.passes} passes."
      } else {
        <strong>"Not compatible. "</strong>
        "There's crop in the wheels' way, since the drill has no shut-off on {words.rows(plan.missing)}."
      }
    </p>
  </div>
}
