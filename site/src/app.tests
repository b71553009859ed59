import json
import test_tabs { css, open_blank_tab, open_tab, wait }
import ./layout { Layout }
import ./link { code_of, linked }
import ./notebook { Notebook }
import ./order { Order }
import ./player { chapati, food_on_board, put_on_bread, roll, scores, served, verdict }
import ./strip { fitted, fresh, straight }

with test_tabs

test "the order, the bread and the button are in view together on common screens" {
  (width, height) = each((390, 780), (1366, 650), (1920, 950))
  tab = open_tab("/")
  tab.click("Lay tomato")
  tab.resize(width, height)
  wait(1s)
  button = tab.bounding_box("Roll it!")
  expect button.y + button.height <= F64(height)
  expect not tab.overflows_horizontally(css("html"))

  // Resizing a canvas wipes it, so this checks that it's been painted again.
  expect food_on_board(tab, 300, 75) == "bread"
  roll(tab)
  expect not tab.overflows_horizontally(css("html"))
}

test "clicking and typing at random breaks nothing" {
  set_time_limit(180s)
  tab = open_tab("/")
  tab.set_frame_rate(2)
  tab.run_random_steps(120)
}

// Twelve strips cover nearly the whole bread, three deep.
fn heaviest_order() -> Layout {
  List.filled_by(12, i => straight(:egg, 150, 81 + i / 3 * 150))
}

test "the heaviest order that a link can hold is judged" {
  set_time_limit(120s)
  order = linked(code_of(heaviest_order()))
  tab = open_blank_tab()
  put_on_bread(tab, :off_menu(order), order.recipe)
  tab.press("n")
  tab.press("left")
  tab.press("ctrl+z")
  roll(tab)
  expect scores(tab) == ["A 100%", "B 100%", "C 100%"]
}

test "the heaviest chapati is judged, though it's too deep to be an order" {
  set_time_limit(120s)
  order = Order { recipe: heaviest_order() }
  layout: Layout =
    List.filled_by(12, i => fitted(:egg, 160, (120 + i * 15, 10), (320 + i * 15, 210)))
  tab = served(:off_menu(order), layout)
  expect verdict(tab)[0] == "{order.judge(layout).percent()}% match"
}

test "the tallest pile is drawn and judged, at either end of the bread" {
  set_time_limit(120s)
  strip = straight(:tomato, each(12, 160), 300).moved(each(-640, 640), 0)
  (recipe, pile): (Layout, Layout) = (List.filled(3, strip), List.filled(each(3, 12), strip))
  tab = served(:off_menu(Order { recipe }), pile)
  if pile == recipe {
    expect scores(tab) == ["A 100%", "B 100%", "C 100%"]
  } else {
    expect verdict(tab)[1].ends_with("Slice A should have 3 pieces of tomato, and has 12.")
  }
}

test "what breaks a rule in a notebook is set aside, and the stall still opens" {
  egg = `{"filling":"egg","width":44,"top_x":300,"top_y":10,"bottom_x":300,"bottom_y":210}`
  drafts = [
    List.filled(13, egg).join(","),
    egg.replace(`"bottom_x":300`, `"bottom_x":501`),  // It's turned too far, one way or the other.
    egg.replace(`"bottom_x":300`, `"bottom_x":99`),
    egg.replace(`"bottom_y":210`, `"bottom_y":10`),  // It has no height to divide by.
    egg.replace(`"top_x":300`, `"top_x":-9223372036854775808`),
  ]
  notebooks = drafts.map(draft => `{"drafts":{"smile":[` + draft + "]}}")
    + [`{"best":{"smile":101}}`, "[", ""]
  tab = open_tab("/")
  for notebook in notebooks {
    tab.store(:local, "notebook", notebook)
    tab.reload()
    expect chapati(tab) == "A bare chapati" and tab.texts(css(".total")) == ["★ 0 / 36"]
  }
}

test "one bad value in a notebook doesn't cost the other stars and chapatis" {
  egg = `{"filling":"egg","width":44,"top_x":300,"top_y":10,"bottom_x":300,"bottom_y":210}`
  notebook = `{"best":{"smile":100,"paw":80},"drafts":{"smile":[EGG],"paw":[BEANS]}}`
    .replace("EGG", egg)
    .replace("BEANS", egg.replace("egg", "beans"))
  tab = open_tab("/")
  tab.store(:local, "notebook", notebook)
  tab.reload()
  expect tab.texts(css(".total")) == ["★ 5 / 36"]
  expect chapati(tab) == "A chapati with egg, 44 wide, crossing A at 300, B at 300, C at 300"

  // The next save drops the bad value, but the browser keeps a copy of what it was in.
  tab.press("t")
  tab.reload()
  expect tab.texts(css(".total")) == ["★ 5 / 36"]
  expect tab.stored(:local, "notebook.replaced") == notebook
}

type Part = open_at | scores | score | drafts | draft

// A notebook with junk in place of one part. The score and the chapati that it spoils are the
// paw's.
fn damaged(part: Part, junk: Str) -> Text {
  egg = json.encode([fresh(:egg, 300)])
  score = if part == :score { junk } else { "80" }
  draft = if part == :draft { junk } else { egg }
  open_at = if part == :open_at { junk } else { `"own"` }
  best = if part == :scores { junk } else { `{"paw":` + score + `,"sun":95}` }
  drafts = if part == :drafts { junk } else { `{"paw":` + draft + `,"sun":` + egg + "}" }
  `{"open_at":` + open_at + `,"best":` + best + `,"drafts":` + drafts + "}"
}

test "whatever is damaged in a notebook, all the rest is read and saved again" {
  set_time_limit(120s)
  part = each(Part.all)
  tab = open_tab("/")
  for junk in ["null", "true", "-1", "101", "9.5", "1e999", `"x"`, "[0]", `[{"width":44}]`] {
    tab.store(:local, "notebook", damaged(part, junk))
    tab.reload()
    tab.press("t")
    saved = json.decode<Notebook>(tab.stored(:local, "notebook") else "")
    expect (saved.job() == :own) == (part != :open_at)
    expect (saved.best_for(:paw) == 80) == (part is not :score | :scores)
    expect (saved.best_for(:sun) == 95) == (part != :scores)
    expect (saved.draft_for(:dish(:paw)) == [fresh(:egg, 300)]) == (part is not :draft | :drafts)
    expect (saved.draft_for(:dish(:sun)) == [fresh(:egg, 300)]) == (part != :drafts)
  }
}
