// Both boxes for the note, against one plain model of what an editor has typed and been shown.
import test_tabs { BrowserTab, css }
import server/scenarios { wait }
import ../share/figures { valley }
import ./account { signed_in }
import ./fixtures { editor, release }
import ./main { play }
import ./notes { on_show }
import ./regions

with scenarios, test_tabs

type Screen = review | catalog

table Note | text: Str {
  blank    | ""
  closing  | "Orders close on March 1."
  melons   | "Melons are back."
}

// Edda types or presses her button, or the admin releases an edition.
type Step = enter(Note) | press | release(Note)
type Steps = List<Step> where it.size <= 12

// `typed` is none while her box is untouched.
data Model { number: Int = 1, note: Text, typed: Text? = none, is_unnoticed: Bool = false }

fn Model.in_box(self) -> Text { @typed else @note }

fn Model.press(edit self, screen: Screen) {
  if @is_unnoticed {
    @is_unnoticed = false
    return
  }

  if screen is :review or @in_box() != @note { @number += 1 }
  (@note, @typed) = (@in_box(), none)
}

// What the review screen should say that a release would do to the note.
fn Model.warning(self) -> List<Text> {
  if @note == "" or @in_box() == @note { return [] }
  fate = if @in_box() == "" { "drop" } else { "replace" }
  ["Releasing will {fate} the note of edition {@number}:", copy @note]
}

fn open_box(tab: BrowserTab) {
  if tab.count(css("textarea")) == 0 { tab.click(css(".note-row > button")) }
}

test "a box holds what was typed, or else the latest note, and that's what goes out" (
  first: Note,
  steps: Steps,
) {
  set_time_limit(5m)
  screen = each(Screen.review, :catalog)
  play(() => {
    admin = signed_in("admin")
    id = admin.send(Server.regions.add(valley()))
    release(admin, id, note: first.text)
    tab = editor().open_tab(if screen is :review { "/releases/{id}" } else { "/catalogs/{id}" })
    open_box(tab)
    var model = Model { note: first.text }
    for step in steps + [Step.press, :press] {
      match step {
        :enter(note) => {
          // Clearing an empty box takes no keys, so she begins with a slip.
          for text in ["x", note.text] { tab.type(css("textarea"), text) }
          model.typed = note.text
        }
        :press => {
          tab.click(css("main form button:first-of-type"))
          model.press(screen)
        }
        :release(note) => {
          release(admin, id, note: note.text)
          (model.number, model.note, model.is_unnoticed) = (model.number + 1, note.text, true)
        }
      }

      wait(3s)
      open_box(tab)
      expect on_show(id) == (model.number, model.note)
      expect tab.value(css("textarea")) == model.in_box()
      if screen is :review { expect tab.texts(css(".last-note > *")) == model.warning() }
    }
  })
}
