// A link that carries the whole plan. That goes after its #, which no server is sent.
import browser
import json
import router
import widgets/dialog
import widgets/toasts
import ./rules/plan { Plan }
import ./session

// The clipboard is behind a port so that a test can refuse, which its browser never does.
pub port Copier {
  write(text: Str) within forever -> copied | refused
}

pub data BrowserCopier {}

pub BrowserCopier is Copier {
  fn write(self, text: Str) -> Copier.write {
    if await Clipboard.write(text) { :copied } else { :refused }
  }
}

pub action copy_link() {
  skip if running

  fragment: Href = "#plan={json.encode(session.plan)}"
  if await Copier.write("{window.origin}{router.url.cut('#').0}{fragment}") is :copied {
    toasts.show("The link is copied. It opens this drill and these farms.", kind: :success)
  } else {
    router.replace(fragment)
    toasts.show("This browser wouldn't copy the link, so it's in the address bar.", kind: :warning)
  }
}

task open_link {
  restart on router.url

  if router.arrival == :replaced { return }
  fragment = router.fragment()
  text = fragment.strip_prefix("plan=") else return
  if json.try_decode<Plan>(text) is some(shared) {
    if await may_replace_with(shared) { session.change(it => it = copy shared) }
  } else {
    toasts.show("That link is damaged or cut short, so nothing was opened.", kind: :error)
  }

  // Otherwise a reload would offer the link again, over whatever has been changed since.
  router.replace("#")
}

fn may_replace_with(shared: Plan) -> Bool {
  session.catch_up()
  if session.plan == shared or session.is_example { return true }
  await dialog.confirm(
    "Open the shared plan?",
    detail: "It replaces the drill and the farms that are saved in this browser.",
    accept: "Open it",
    decline: "Keep mine",
  )
}
