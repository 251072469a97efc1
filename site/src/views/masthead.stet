import icons { Icon }
import widgets/toasts
import ../rules/example { example_plan }
import ../session
import ../sharing

pub view Masthead() {
  action reset() {
    skip if running

    detail = "It replaces the drill and the farms that are saved in this browser."
    if not await session.is_agreed("Go back to the example?", detail, "Reset it") { return }
    if not session.change(it => it = example_plan()) { return }
    session.select_farm(0)
    toasts.show("This is the example again. Undo brings back your own farms.")
  }

  <header class="masthead">
    <hgroup>
      <h1>"Tramlines"</h1>
      <p>"Find one seed drill that leaves unsown lanes for every member's wheels."</p>
    </hgroup>
    <div class="row">
      <button class="ghost small" disabled={not session.can_undo} on.click={session.undo_change()}>
        <Icon name={icons.undo_2}/>"Undo"
      </button>
      <button class="ghost small" disabled={session.is_example} on.click={reset()}>
        <Icon name={icons.rotate_ccw}/>"Reset"
      </button>
      <button class="ghost small" on.click={sharing.copy_link()}>
        <Icon name={icons.link}/>"Copy link"
      </button>
    </div>
  </header>
}
