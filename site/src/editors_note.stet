// The editor's note on a catalog's page, and the box in which an editor changes it.
import icons { Icon }
import widgets/toasts
import ../../share/edition { note_as_saved, ShownNote }
import ../../share/variety { Description }
import ../../src/catalogs
import ../../src/releases
import ./news { watching }

pub view EditorsNote(region_id: Str, shown: ShownNote, may_edit: Bool) {
  var is_open = false
  var has_closed = false  // The button then takes the focus back.
  live has_note = not shown.note.is_blank()
  live is_editing = may_edit and @is_open

  if @has_note or may_edit {
    <div class="note-row" class.screen-only={not @has_note}>
      if @has_note {
        <blockquote class="editors-note" class.print-only={@is_editing}>
          <small>"From the editor"</small><p>{shown.note}</p>
        </blockquote>
      }
      if @is_editing {
        <NoteBox
          region_id={region_id}
          shown={shown}
          on.close={
            @is_open = false
            @has_closed = true
          }
        />
      } else if may_edit {
        <button class="ghost screen-only" autofocus={@has_closed} on.click={@is_open = true}>
          <Icon name={icons.pencil}/>
          if @has_note { "Edit the note" } else { "Add a note" }
        </button>
      }
    </div>
  }
}

view NoteBox(region_id: Str, shown: ShownNote, on.close) {
  live news = watching(shown)
  var first_number = shown.number

  // It's none while the box is untouched, and so follows the note that's on show.
  var typed: Text? = none

  fn save(note: Description) {
    outcome = ShownNote { number: shown.number + 1, note: note_as_saved(note) }
    made = await @news.press(
      outcome,
      () => (await Server.catalogs.one(region_id)).shown_note(),
      seen => await Server.releases.change_note(region_id, seen, note),
    )
    if made is some(number) { toasts.show("Edition {number} is out.", kind: :success) }
    await on.close()
  }

  // allow(unchecked-edit): `news` sends the note that this replaces
  <form class="card screen-only" key={region_id} on.submit={await save(form)}>
    <div>
      <label>
        "A note to gardeners"
        <textarea
          name="note"
          rows="3"
          autofocus
          value={@typed else shown.note}
          on.input={@typed = value}
        ></textarea>
      </label>
    </div>
    if shown.number != @first_number { <NewerNote shown={shown}/> }
    <div class="row">
      <button class="primary">"Save"</button>
      <button type="button" class="ghost" on.click={on.close()}>"Cancel"</button>
    </div>
  </form>
}

view NewerNote(shown: ShownNote) {
  <div class="alert warning last-note" role="status">
    if shown.note.is_blank() {
      <p>"Edition {shown.number} has come out meanwhile, with no note."</p>
    } else {
      <p>"Edition {shown.number} has come out meanwhile, with this note:"</p>
      <blockquote>{shown.note}</blockquote>
    }
  </div>
}
