// What the page's tests share: a player's hands and eyes.
import json
import test_tabs { BrowserTab, TestColor, css, open_blank_tab }
import ./job { Job }
import ./layout { Layout }
import ./link { code_of }
import ./notebook { Notebook }

pub const board = "#board"

pub const bad_link = "That link doesn't hold an order that can be rolled."

pub fn open_on(screen: (Int, Int), address: Str, is_touch: Bool) -> BrowserTab {
  tab = open_blank_tab()
  if is_touch { tab.add_touch_screen() }
  tab.resize(screen.0, screen.1)
  tab.visit(address)
  tab
}

// The tab hears of this as it would of another tab's save.
pub fn store_notebook(tab: BrowserTab, notebook: Notebook) {
  tab.store(:local, "notebook", json.encode(notebook))
}

// Takes the tab to a job outside a day, with the layout on its bread.
pub fn put_on_bread(
  tab: BrowserTab,
  job: Job,
  layout: Layout,
  take notebook: Notebook = Notebook(),
) {
  notebook.keep_draft(job, layout)
  notebook.open_at = job.name()
  store_notebook(tab, notebook)
  tab.visit(if job is :off_menu(order) { "/?order={code_of(order.recipe)}" } else { "/" })
}

// Opens the stall at this job, with the layout on the bread, and rolls it.
pub fn served(job: Job, layout: Layout, take notebook: Notebook = Notebook()) -> BrowserTab {
  tab = open_blank_tab()
  put_on_bread(tab, job, layout, notebook: notebook)
  roll(tab)
  tab
}

// Where a step of the bread is on the board, in pixels. The board is 720 steps long, and the bread
// starts 40 steps in and 16 down.
pub fn pixel_of(tab: BrowserTab, x: Int, y: Int) -> (F64, F64) {
  scale = tab.bounding_box(css(board)).width / 720.0
  (F64(x + 40) * scale, F64(y + 16) * scale)
}

pub fn point_to(tab: BrowserTab, x: Int, y: Int) {
  (left, top) = pixel_of(tab, x, y)
  tab.point_at(css(board), left, top)
}

pub fn drag(tab: BrowserTab, from: (Int, Int), to: (Int, Int)) {
  point_to(tab, from.0, from.1)
  tab.pointer_down()
  point_to(tab, to.0, to.1)
  tab.pointer_up()
}

// The title on the ticket, which says who has ordered what.
pub fn heading(tab: BrowserTab) -> Text { tab.texts(css(".ticket h2")).join("") }

// What the board says is on it.
pub fn chapati(tab: BrowserTab) -> Text { tab.attribute(css(board), "aria-label") else "" }

// How many hints are outlined on the bread.
pub fn outlines(tab: BrowserTab) -> Int { chapati(tab).count("Hint:") }

// How many slices the slate shows, which is none while the sketch is hidden.
pub fn sketches(tab: BrowserTab) -> Int { tab.count(css(".slate canvas")) }

// Names the food that's painted in this color.
pub fn food_of(color: TestColor) -> Text {
  if color.a < 200 { return "nothing" }
  if color.g > color.r + 15 { return "cabbage" }
  if color.r > color.g + 90 { return "tomato" }
  if color.r > 230 and color.b < 70 { "egg" } else { "bread" }
}

pub fn food_on_board(tab: BrowserTab, x: Int, y: Int) -> Text {
  (left, top) = pixel_of(tab, x, y)
  food_of(tab.color_at(css(board), left, top))
}

pub fn press_times(tab: BrowserTab, key: Str, times: Int) {
  for _ in 0..times { tab.press(key) }
}

// Lays the first order by the keys, to within a step or two, and leaves the last eye picked.
pub fn lay_smile(tab: BrowserTab) {
  tab.press("c")
  press_times(tab, "shift+right", 2)
  press_times(tab, "right", 3)
  press_times(tab, "up", 11)
  tab.press("t")
  press_times(tab, "left", 3)
  tab.press("t")
  tab.press("left")
}

pub fn roll(tab: BrowserTab) {
  tab.click("Roll it!")
  tab.click("Skip")
}

// Each slice's score, from beside its plate.
pub fn scores(tab: BrowserTab) -> List<Text> { tab.texts(css(".scores li")) }

// The match, and what the customer says.
pub fn verdict(tab: BrowserTab) -> List<Text> { tab.texts(css(".verdict p > *")) }

pub fn choose(tab: BrowserTab, title: Str) {
  tab.click("Menu")
  tab.click(css(".tile strong", text: title))
}
