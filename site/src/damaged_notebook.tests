// What's left when the saved notebook is damaged, wiped or can't be written.
import json
import test_tabs { css, open_tab }
import ./notebook { Notebook }
import ./player { chapati, roll }
import ./strip { fresh }

with test_tabs

test "a saved strip that couldn't lie on the bread isn't loaded" {
  (x, lies) = each((300, "A chapati with egg, 44 wide"), (610, "A bare chapati"))
  strip = `{"filling":"egg","width":44,"top_x":X,"top_y":10,"bottom_x":X,"bottom_y":210}`
  tab = open_tab("/")
  tab.store(:local, "notebook", `{"drafts":{"smile":[` + strip.replace("X", "{x}") + "]}}")
  tab.reload()
  expect chapati(tab).starts_with(lies)
}

test "what breaks a rule in a notebook is set aside, and the stall still opens" {
  egg = `{"filling":"egg","width":44,"top_x":300,"top_y":10,"bottom_x":300,"bottom_y":210}`
  drafts = [
    List.filled(13, egg).join(","),
    egg.replace(`"bottom_x":300`, `"bottom_x":501`),  // It's turned too far, one way or the other.
    egg.replace(`"bottom_x":300`, `"bottom_x":99`),
    egg.replace(`"bottom_y":210`, `"bottom_y":10`),  // It has no height to divide by.
    egg.replace(`"top_x":300`, `"top_x":-9223372036854775808`),
  ]
  notebooks = drafts.map(draft => `{"drafts":{"smile":[` + draft + "]}}")
    + [`{"best":{"smile":101}}`, "[", ""]
  tab = open_tab("/")
  for notebook in notebooks {
    tab.store(:local, "notebook", notebook)
    tab.reload()
    expect chapati(tab) == "A bare chapati" and tab.texts(css(".total")) == ["★ 0 / 36"]
  }
}

test "one bad value in a notebook doesn't cost the other stars and chapatis" {
  egg = `{"filling":"egg","width":44,"top_x":300,"top_y":10,"bottom_x":300,"bottom_y":210}`
  notebook = `{"best":{"smile":100,"paw":80},"drafts":{"smile":[EGG],"paw":[BEANS]}}`
    .replace("EGG", egg)
    .replace("BEANS", egg.replace("egg", "beans"))
  tab = open_tab("/")
  tab.store(:local, "notebook", notebook)
  tab.reload()
  expect tab.texts(css(".total")) == ["★ 5 / 36"]
  expect chapati(tab) == "A chapati with egg, 44 wide, crossing A at 300, B at 300, C at 300"

  // The next save drops the bad value, but the browser keeps a copy of what it was in.
  tab.press("t")
  tab.reload()
  expect tab.texts(css(".total")) == ["★ 5 / 36"]
  expect tab.stored(:local, "notebook.replaced") == notebook
}

type Part = open_at | scores | score | drafts | draft

// A notebook with junk in place of one part. The score and the chapati that it spoils are the
// paw's.
fn damaged(part: Part, junk: Str) -> Text {
  egg = json.encode([fresh(:egg, 300)])
  score = if part == :score { junk } else { "80" }
  draft = if part == :draft { junk } else { egg }
  open_at = if part == :open_at { junk } else { `"own"` }
  best = if part == :scores { junk } else { `{"paw":` + score + `,"sun":95}` }
  drafts = if part == :drafts { junk } else { `{"paw":` + draft + `,"sun":` + egg + "}" }
  `{"open_at":` + open_at + `,"best":` + best + `,"drafts":` + drafts + "}"
}

test "whatever is damaged in a notebook, all the rest is read and saved again" {
  set_time_limit(120s)
  part = each(Part.all)
  tab = open_tab("/")
  for junk in ["null", "true", "-1", "101", "9.5", "1e999", `"x"`, "[0]", `[{"width":44}]`] {
    tab.store(:local, "notebook", damaged(part, junk))
    tab.reload()
    tab.press("t")
    saved = json.decode<Notebook>(tab.stored(:local, "notebook") else "")
    expect (saved.job() == :own) == (part != :open_at)
    expect (saved.best_for(:paw) == 80) == (part is not :score | :scores)
    expect (saved.best_for(:sun) == 95) == (part != :scores)
    expect (saved.draft_for(:dish(:paw)) == [fresh(:egg, 300)]) == (part is not :draft | :drafts)
    expect (saved.draft_for(:dish(:sun)) == [fresh(:egg, 300)]) == (part != :drafts)
  }
}

test "a chapati stays on the board when the notebook is wiped, or can't be saved" {
  tab = open_tab("/")
  tab.click("Lay egg")
  if each(true, false) { tab.store(:local, "notebook", "\{}") } else { tab.set_storage_full(true) }
  tab.click("Wider")
  roll(tab)
  tab.click("Unroll")
  expect chapati(tab) == "A chapati with egg, 48 wide, crossing A at 110, B at 110, C at 110"
}
