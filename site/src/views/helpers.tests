import json
import test_tabs { BrowserTab, css, open_blank_tab, open_tab }
import ../rules/plan { Plan }

const storage_key = "tramlines"

// It takes the plan as text, so that a test can damage it or give it an older form.
pub fn link_to(plan_text: Str) -> Text {
  link: Href = "/#plan={plan_text}"
  "{link}"
}

pub fn open_with(plan: Plan) -> BrowserTab { open_tab(link_to(json.encode(plan))) }

// Presses "Copy link", and opens that in another browser.
pub fn share(tab: BrowserTab) -> BrowserTab {
  tab.click("Copy link")
  open_tab(copied_link(tab), browser: "other")
}

pub fn copied_link(tab: BrowserTab) -> Text {
  link = tab.copied() else panic("nothing was copied")
  "/#{link.cut('#').1 else ""}"
}

pub fn open_phone() -> BrowserTab {
  tab = open_blank_tab()
  tab.add_touch_screen()
  tab.visit("/")
  tab
}

// The points are in pixels from the target's top left corner.
pub fn drag_by_finger(tab: BrowserTab, target: Str, points: [(F64, F64)]) {
  tab.finger_down(target, points[0].0, points[0].1)
  for (x, y) in points[1..] { tab.finger_move(target, x, y) }
  tab.finger_up()
}

// A person aims once. They don't follow a control that moves while the button is down.
pub fn press_where_it_is(tab: BrowserTab, target: Str) {
  tab.hover(target)
  press_again(tab)
}

// The pointer stays put, whatever is under it by now.
pub fn press_again(tab: BrowserTab) {
  tab.pointer_down()
  tab.pointer_up()
}

pub fn saved_plan(tab: BrowserTab) -> Text {
  tab.stored(:local, storage_key) else panic("nothing was saved")
}

pub fn has_saved_plan(tab: BrowserTab) -> Bool { tab.stored(:local, storage_key) is not none }

pub fn save_from_another_tab(tab: BrowserTab, plan_text: Str, is_heard: Bool = true) {
  tab.store(:local, storage_key, plan_text, is_heard: is_heard)
}

// A tab that's frozen, or in the back/forward cache, doesn't hear what another one saves.
pub fn save_unheard(tab: BrowserTab, newer: Plan) {
  save_from_another_tab(tab, json.encode(newer), is_heard: false)
}

// A number that's in an attribute of the nth element to match, among elements with one parent.
pub fn number_of(tab: BrowserTab, selector: Str, nth: Int, name: Str) -> F64 {
  text = tab.attribute(css(":nth-child({nth} of {selector})"), name) else panic("no {name}")
  text.to_float() else panic("{name} isn't a number")
}

// Where each band of the field begins and ends, in meters from the left of the picture.
pub fn bands(tab: BrowserTab, selector: Str) -> List<Text> {
  List.filled_by(tab.count(css(selector)), i => {
    (x, width) = (number_of(tab, selector, i + 1, "x"), number_of(tab, selector, i + 1, "width"))
    "{(x / 10.0).to_fixed(3)} to {((x + width) / 10.0).to_fixed(3)}"
  })
}

pub fn enter(tab: BrowserTab, label: Str, text: Str) {
  tab.type(label, text)
  tab.press("enter")
}

pub fn choose_farm(tab: BrowserTab, name: Str) { tab.click(css("[role=tab] strong", text: name)) }

pub fn farm_names(tab: BrowserTab) -> List<Text> { tab.texts(css("[role=tab] strong")) }

// The toasts' texts, newest first, without the × or the hint for a keyboard.
pub fn notices(tab: BrowserTab) -> List<Text> {
  tab.texts(css("[data-kind]")).map(text => text.replace(" ×", "").replace(" F8", ""))
}

pub fn verdicts(tab: BrowserTab) -> List<Bool> {
  tab.texts(css("[role=tab] .status")).map(text => text.starts_with("Compatible"))
}

pub fn open_with_circuits(count: Int) -> BrowserTab {
  tab = open_tab("/")
  choose_circuits(tab, count)
  tab
}

pub fn choose_circuits(tab: BrowserTab, count: Int) {
  tab.type("Circuits", "At most {count.with_noun("circuit", "circuits")}")
}

pub fn take_remedy_named(tab: BrowserTab, label: Str) { tab.click(css(".remedy b", text: label)) }

pub fn press_latches(tab: BrowserTab, rows: [Int]) {
  for row in rows { tab.click("Latch row {row} open") }
}

// Each line of the cab sheet, as its passes and its rows to close.
pub fn listed(tab: BrowserTab) -> List<Text> {
  (passes, rows) = (tab.texts(css(".pattern .passes")), tab.texts(css(".pattern .to-close")))
  List.filled_by(passes.size, i => "{passes[i]}: {rows[i]}")
}

// The rows that the cab sheet says to latch, or "" if it names none.
pub fn to_latch(tab: BrowserTab) -> Text {
  sentence = tab.texts(css(".pattern-sheet .to-latch b")).join("")
  sentence.replace("Before sowing, latch open ", "").replace(".", "")
}

// The shut-offs to order, such as "rows 7–11, 22–26".
pub fn ordered(tab: BrowserTab) -> Text {
  [heading] = tab.texts(css(".shut-off-sheet h2")) else panic("there isn't just one heading")
  heading.strip_prefix("Shut-offs to order: ") else panic("it's another heading")
}

// The rows of each circuit, as they're listed for the dealer.
pub fn wiring_listed(tab: BrowserTab) -> List<Text> {
  tab.texts(css(".shut-off-sheet .circuits li")).map(text => text.replace("Circuit ", ""))
}

// The loss in each compatible farm's verdict, which leaves out one of 0.
pub fn losses_shown(tab: BrowserTab) -> List<Int> {
  var found = List<Int>()
  for i, is_compatible in verdicts(tab) {
    if not is_compatible { continue }
    tab.click(css("[role=tab]:nth-child({i + 1})"))
    found.push(tab.texts(css(".verdict .loss")).sum(text => loss_in(text)))
  }

  found
}

// Reads the figure from a text that ends as "1,980 m² per hectare" does.
pub fn loss_in(text: Str) -> Int {
  start = text.strip_suffix(" m² per hectare") else panic("not a loss")
  (" " + start).cut_last(' ').1?.replace(",", "").to_int() else panic("not a number")
}
