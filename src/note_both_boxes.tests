// Both boxes for the note, against one plain model of what an editor has typed and been shown.
import test_tabs { BrowserTab, css }
import server/scenarios { becomes_true, wait }
import ../share/figures { moor, valley }
import ./fixtures { release }
import ./gardens
import ./main { play }
import ./note_fixtures { is_closed, Note, on_show, open_box, Screen, warning }
import ./page_fixtures { sign_in_by_form }
import ./people_fixtures { editor, signed_in }
import ./regions

with scenarios, test_tabs

// What Edda's page is doing as the admin's edition comes out. Her errand is the screen's other
// change, which is a withdrawal or choosing her region.
type Doing =
  | nothing
  | late_errand
  | errand_late_answer
  | late_press
  | late_answer
  | press_offline
  | hidden

// Edda types or presses her button, or the admin releases an edition.
type Step = enter(Note) | press | release(Note, Doing)
type Steps = List<Step> where it.size <= 10

// `typed` is none while her box is untouched.
data Model { number: Int = 1, note: Text, typed: Text? = none, is_unnoticed: Bool = false }

fn Model.in_box(self) -> Text { @typed else @note }

fn Model.press(edit self, screen: Screen) {
  if @is_unnoticed {
    @is_unnoticed = false
    return
  }

  if screen is :review or @in_box() != @note { @number += 1 }
  (@note, @typed) = (@in_box(), none)
}

fn Model.release(edit self, screen: Screen, note: Note, doing: Doing) {
  (was_unnoticed, is_press) = (@is_unnoticed, doing is :late_press | :late_answer | :press_offline)
  if is_press and (was_unnoticed or doing is :late_answer) { @press(screen) }
  (@number, @note) = (@number + 1, note.text)

  // A late press is itself the one that's stopped, and a saved box is opened afresh.
  has_looked = doing is :late_press or (doing is :late_answer and screen is :catalog)
  @is_unnoticed = was_unnoticed or not has_looked
}

// What the review screen should say that a release would do to the note.
fn Model.warning(self) -> List<Text> {
  if @note == "" or @in_box() == @note { return [] }
  fate = if @in_box() == "" { "drop" } else { "replace" }
  ["Releasing will {fate} the note of edition {@number}:", copy @note]
}

const her_button = "main form button:first-of-type"

fn Doing.begin(self, tab: BrowserTab, screen: Screen) {
  match self {
    :errand_late_answer | :late_answer => tab.set_network(:late_reply(5s), optional: true)
    :late_errand | :late_press => tab.set_network(:late_request(5s), optional: true)
    :press_offline => tab.set_network(:offline)
    :hidden => tab.hide()
    :nothing => {}
  }

  if self is :late_press | :late_answer | :press_offline { tab.click(css(her_button)) }
  if self is not :late_errand | :errand_late_answer { return }
  buttons = if screen is :review { ["Withdraw", "Withdraw it"] } else { ["Make this my region"] }
  for button in buttons { tab.click(button) }
}

fn Doing.finish(self, tab: BrowserTab) {
  wait(if self is :press_offline { 1m } else { 8s })
  if self is :hidden { tab.show() }
  tab.set_network(:ok)
}

test "what goes out is what was typed, or else the latest note, after one stop for any news" (
  first: Note,
  steps: Steps,
) {
  set_time_limit(5m)
  screen = each(Screen.review, :catalog)
  play(() => {
    (admin, edda) = (signed_in("admin"), editor())
    [id, home] = [valley(), moor()].map(it => admin.send(Server.regions.add(it))) else never
    for region_id in [id, home] { release(admin, region_id, note: first.text) }
    tab = open_box(edda, screen, id)
    var model = Model { note: first.text }
    for step in steps + [Step.press, :press] {
      match step {
        :enter(note) => {
          // Clearing an empty box takes no keys, so she begins with a slip.
          for text in ["x", note.text] { tab.type(css("textarea"), text) }
          model.typed = note.text
        }
        :press => {
          tab.click(css(her_button))
          model.press(screen)
        }
        :release(note, doing) => {
          doing.begin(tab, screen)
          release(admin, id, note: note.text)
          doing.finish(tab)
          model.release(screen, note, doing)
          edda.send(Server.gardens.choose_region(home))  // so that she can do her errand again
        }
      }

      wait(3s)
      if is_closed(tab) { tab.click(css(".note-row > button")) }
      expect on_show(id) == (model.number, model.note)
      expect tab.value(css("textarea")) == model.in_box()
      if screen is :review { expect warning(tab) == model.warning() }
    }
  })
}

test "one stop covers two editions, whether or not the page has heard of the second" {
  screen = each(Screen.review, :catalog)
  play(() => {
    admin = signed_in("admin")
    id = admin.send(Server.regions.add(valley()))
    release(admin, id)
    tab = open_box(editor(), screen, id)
    tab.type(css("textarea"), "Order soon.")
    release(admin, id, note: Note.closing.text)
    expect becomes_true(15s, () => tab.is_visible(Note.closing.text))
    release(admin, id, note: Note.melons.text)
    tab.click(css(her_button))
    expect on_show(id).0 == 3 and tab.has_text(css(".last-note"), Note.melons.text)
    tab.click(css(her_button))
    expect on_show(id) == (4, "Order soon.")
  })
}

test "an edition that came out while the editor was signed out stops her once too" {
  set_time_limit(2m)
  screen = each(Screen.review, :catalog)
  play(() => {
    (admin, edda) = (signed_in("admin"), editor())
    id = admin.send(Server.regions.add(valley()))
    release(admin, id, note: Note.closing.text)
    tab = open_box(edda, screen, id)
    tab.type(css("textarea"), "Order soon.")
    expect edda.post("/_calls/sign_out", "").status() == 204
    if each(true, false) { tab.click(css(her_button)) }
    release(admin, id, note: Note.melons.text)
    wait(40s)
    sign_in_by_form(tab, "edda", "a-password")
    wait(5s)
    for expected in [(2, Note.melons.text), (3, "Order soon.")] {
      tab.click(css(her_button))
      expect on_show(id) == (expected.0, Text(expected.1))
    }
  })
}
