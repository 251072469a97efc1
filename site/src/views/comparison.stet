// The drills that the cooperative might buy, best first.
import extra/data_table
import ../rules/candidates { Candidate, candidates }
import ../rules/plan { Plan }
import ../session
import ../words

pub view Comparison() {
  live drills = candidates(session.unnamed)
  live has_offers = @drills.any(drill => drill.suited_full_width is not none)
  live columns = [
    data_table.column("width", "Drill"),
    data_table.column("rows", "Rows"),
    data_table.column("suited", "Farms it suits"),
    data_table.column("to_suit_all", "Shut-offs to suit all"),
    data_table.column("longest_repeat", "Longest repeat"),
    data_table.column(
      "worst_loss",
      "Worst loss",
      sortable: false,
      hidden: session.plan.circuits is none,
    ),
    data_table.actions_column("Choose", width: 68),
    data_table.column(
      "full_width",
      "Full-width first passes",
      hidden: not @has_offers,
      has_data: false,
    ),
  ]
  live table = data_table.table(
    @drills,
    drill => "{drill.width}",
    @columns,
    default_sort: "-suited,to_suit_all",
  )

  <section class="sheet comparison">
    <h2>"Which drill suits the most farms?"</h2>
    <p class="muted">
      "Each has rows about {words.decimal(session.plan.row_spacing, 10)} cm apart, and up to "
      "{session.plan.limit_or_number_placed().with_noun("shut-off", "shut-offs")} in the best places. "
      "Every farm keeps its own settings."
      if session.plan.circuits is some(count) {
        " Each is wired afresh, on at most {count.with_noun("circuit", "circuits")}, and its worst "
        "loss is among the farms that it suits."
      }
    </p>
    if @has_offers {
      <p class="join-warning">
        "Some drills suit more farms with full-width first passes. “Try full width” also changes "
        "every farm on “Automatic” to “Always full width”. "
        <b>"Lanes may then lie on the join of two passes, which takes careful steering."</b>
      </p>
    }
    <data_table.Table table={@table} label="Drills compared" class="in-pane">
      view cell(drill, field) {
        match field {
          "width" => <strong>{words.meters(drill.width)}</strong>
          "suited" => <Suited drill={drill}/>
          "longest_repeat" => "{drill.longest_repeat} passes"
          "worst_loss" => if drill.worst_loss is some(loss) {
            <span class="worst">{words.loss(loss)}</span>
          }
          "actions" => <Choose drill={drill}/>
          "full_width" => <FullWidthOffer drill={drill}/>
          else => "{@table.cell_text(drill, field)}"
        }
      }
    </data_table.Table>
  </section>
}

view Suited(drill: Candidate) {
  <span class="suited">
    for i, suits in drill.suits key i {
      <span class="pip" class.lit={suits} data-tip={session.plan.name_of(i)}></span>
    }
    <span class="count">"{drill.suited} of {drill.suits.size}"</span>
  </span>
}

action choose(tried: Plan) {
  skip if running

  if session.plan.shut_offs is :on_rows(_) {
    question = "Replace the shut-offs that you placed by hand?"
    verb = if tried.circuits is none { "place" } else { "place and wire" }
    detail = "The page will {verb} them afresh on the {words.meters(tried.drill_width)} drill."
    if not await session.is_agreed(question, detail, "Replace them") { return }
  }

  session.change(it => it = copy tried)
  Window.scroll_to("tally")
}

view Choose(drill: Candidate) {
  if drill.width == session.drill.width and session.plan.shut_offs is :up_to(_) {
    <span class="badge success">"Chosen"</span>
  } else {
    <button
      class="small"
      aria-label="Try the {words.meters(drill.width)} drill"
      on.click={choose(session.plan.trying(drill.width))}
    >
      "Try"
    </button>
  }
}

view FullWidthOffer(drill: Candidate) {
  if drill.suited_full_width is some(count) {
    <span class="offer">
      <span class="offered">"{count} of {drill.suits.size}"</span>
      <button
        class="small"
        aria-label="Try full width with the {words.meters(drill.width)} drill"
        on.click={choose(session.plan.trying(drill.width).opening_full_width())}
      >
        "Try full width"
      </button>
      if drill.worst_loss_full_width is some(loss) {
        <small class="offered-loss muted">"Worst loss {words.loss(loss)}"</small>
      }
    </span>
  }
}
