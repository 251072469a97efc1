// The two pictures of a farm's field, which share the choice of a lane.
import extra/data_table/pagination { Pagination }
import extra/zoomable { Zoomable }
import ../drawing/crop
import ../drawing/field_map { Stretch }
import ../rules/pairing { Pairing }
import ../words
import ./close_up { CloseUp }
import ./coverage_notes { CoverageNotes, Key }
import ./field { Field }
import ./verdict { Verdict }

var window_width = Window.size().0

// A phone shows less of the field at a time, so that its labels can still be read.
live is_phone = @window_width < 700
live stretch_width = if @is_phone { 45_000 } else { 100_000 }

task follow_window {
  loop {
    await Window.wait_for(["resize"])
    @window_width = Window.size().0
  }
}

pub view FieldSheets(pairing: Pairing) {
  var chosen_lane: Int? = none
  live lane = @chosen_lane else (crop.first_blocked_lane(pairing) else 0)

  // Every lane of the repeat can be chosen, and so can any other that the field shows.
  live lanes_in_view =
    (@stretch_width - crop.lane_middle(pairing, 0)).ceil_div(pairing.layout.spacing)
  live lane_count = max(max(crop.distinct_lanes(pairing), @lanes_in_view), @lane + 1)

  <section class="sheet field-sheet">
    <Zoomable label="Field" class="picture-frame">
      <Field
        pairing={pairing}
        stretch={Stretch.showing(pairing, @lane, @stretch_width)}
        chosen_lane={@lane}
        on.choose={@chosen_lane = value}
      />
    </Zoomable>
    <Key has_circuits={pairing.wiring is not none}/>
    <Verdict pairing={pairing}/>
    <CoverageNotes layout={pairing.layout}/>
  </section>
  <section class="sheet lane-sheet">
    <header class="section-head">
      <h2>
        "Lane {@lane + 1} up close, {words.meters(crop.lane_middle(pairing, @lane))} from the edge"
      </h2>
      <Pagination
        label="Lanes"
        page={@lane + 1}
        page_count={@lane_count}
        on.change={@chosen_lane = value - 1}
      />
    </header>
    <Zoomable label="Lane up close" class="picture-frame">
      <CloseUp pairing={pairing} lane={@lane} is_cropped={@is_phone}/>
    </Zoomable>
    <p class="muted">
      "Rows with a pale tag are closed. Red ones are under a tire, or inside its steering margin."
      if pairing.wiring is not none {
        " Those with a dark, dashed tag are extra: they close with their circuit, and aren't a tramline."
      }
    </p>
  </section>
}
