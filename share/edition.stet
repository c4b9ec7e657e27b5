// An edition as a catalog's page has it, and what saving a note there makes of it.
import ./catalog { Catalog }
import ./variety { Description }

pub data Published { number: Int, released_at: Moment, note: Text, catalog: Catalog }

// What an editor's Save replaces. Its number keeps a late or repeated call from making another.
pub data ShownNote { number: Int, note: Text }

pub fn Published.shown_note(self) -> ShownNote { ShownNote { number: @number, note: @note } }

// White space counts as no note. The page uses this too, to know its own Save when that comes back.
pub fn note_as_saved(typed: Description) -> Description {
  if typed.is_blank() { "" } else { typed }
}
