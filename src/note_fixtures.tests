// The notes that the scenes use, and the ways to read and change one.
import calls { Seen }
import test_tabs { BrowserTab, css }
import server/scenarios { anonymous, TestClient }
import ../share/edition { ShownNote }
import ../share/variety { Description }
import ./catalogs
import ./releases

pub const march_1 = "Orders close on March 1."
pub const march_15 = "Orders close on March 15."
pub const sold_out = "Sold out of melons."

// The notes that a drawn step may use.
pub table Note | text: Str {
  blank        | ""
  closing      | "Orders close on March 1."
  melons       | "Melons are back."
}

// The number and the note of the edition that gardeners see.
pub fn on_show(region_id: Str) -> (Int, Text) {
  edition = anonymous().send(Server.catalogs.one(region_id))
  (edition.number, edition.note)
}

pub fn shown_note(region_id: Str) -> Seen<ShownNote> {
  Seen.of(anonymous().send(Server.catalogs.one(region_id)).shown_note())
}

pub fn change_note(editor: TestClient, region_id: Str, note: Description) -> Int? {
  editor.send(Server.releases.change_note(region_id, shown_note(region_id), note))
}

// Each has a box for the note.
pub type Screen = review | catalog

pub fn open_box(editor: TestClient, screen: Screen, region_id: Str) -> BrowserTab {
  tab = editor.open_tab(match screen {
    :review => "/releases/{region_id}"
    :catalog => "/catalogs/{region_id}"
  })

  if screen is :catalog { tab.click(css(".note-row > button")) }
  tab
}

pub fn is_closed(tab: BrowserTab) -> Bool { tab.count(css("textarea")) == 0 }

// What's said beside the box about the latest edition's note, and then that note.
pub fn warning(tab: BrowserTab) -> List<Text> { tab.texts(css("form .last-note > *")) }
