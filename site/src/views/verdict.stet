// Whether the selected farm is compatible, and if it isn't, why and what would mend it.
import icons { Icon }
import ../drawing/crop
import ../rules/pairing { Pairing }
import ../words
import ./remedies { Remedies }

pub view Verdict(pairing: Pairing) {
  live is_compatible = pairing.pattern.is_compatible()

  <div class="verdict" class.bad={not @is_compatible} tabindex="-1">
    <Icon name={if @is_compatible { icons.circle_check } else { icons.octagon_x }}/>
    <p role="status">
      if @is_compatible {
        <strong>"Compatible. "</strong>
        "Every wheel runs in an unsown lane, through the full repeat of {pairing.pattern.repeat.passes} passes."
        if crop.first_unmarked_lane(pairing) is some(lane) {
          <b>" But there are unmarked lanes, starting with lane {lane + 1}. "</b>
          "The wheels fit between the rows there, so no row closes, and the driver has nothing to steer by."
        }
        if pairing.loss() > 0 {
          " The circuits also close extra rows, for a loss of "
          <b class="loss">{words.loss(pairing.loss())}</b>
          "."
        }
      } else {
        <strong>"Not compatible. "</strong>
        "There's crop in the wheels' way, since the drill has no shut-off on {words.rows(pairing.missing)}."
      }
    </p>
    if not @is_compatible { <Remedies layout={pairing.layout}/> }
  </div>
}
