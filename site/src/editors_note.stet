// The editor's note on a catalog's page, and the box in which an editor changes it.
import icons { Icon }
import widgets/toasts
import ../../share/edition { note_as_saved, ShownNote }
import ../../share/variety { Description }
import ../../src/catalogs
import ../../src/releases
import ./note_box { note_box, NoteField, NoteWarning }
import ./stop_once { stopping_once }

pub view EditorsNote(region_id: Str, shown: ShownNote, may_edit: Bool) {
  var is_open = false
  var has_closed = false  // The button then takes the focus back.
  live has_note = not shown.note.is_blank()
  live is_editing = may_edit and @is_open

  if @has_note or may_edit {
    <div class="note-row" class.screen-only={not @has_note}>
      if @has_note {
        <blockquote class="editors-note" class.print-only={@is_editing}>
          <small>"From the editor"</small><p>{shown.note}</p>
        </blockquote>
      }
      if @is_editing {
        <NoteForm
          region_id={region_id}
          shown={shown}
          on.close={
            @is_open = false
            @has_closed = true
          }
        />
      } else if may_edit {
        <button class="ghost screen-only" autofocus={@has_closed} on.click={@is_open = true}>
          <Icon name={icons.pencil}/>
          if @has_note { "Edit the note" } else { "Add a note" }
        </button>
      }
    </div>
  }
}

view NoteForm(region_id: Str, shown: ShownNote, on.close) {
  live stop_once = stopping_once(shown)
  live box = note_box(shown.note)
  var first_number = shown.number

  fn save(note: Description) {
    outcome = ShownNote { number: shown.number + 1, note: note_as_saved(note) }
    made = await @stop_once.send_or_stop(
      outcome,
      () => (await Server.catalogs.one(region_id)).shown_note(),
      seen => await Server.releases.change_note(region_id, seen, note),
    )
    if made is some(number) { toasts.show("Edition {number} is out.", kind: :success) }
    await on.close()
  }

  // allow(unchecked-edit): `stop_once` sends the note that this replaces
  <form class="card screen-only" key={region_id} on.submit={await save(form)}>
    <NoteField label="A note to gardeners" box={@box} autofocus/>
    if shown.number != @first_number {
      ending = if shown.note.is_blank() { "no note." } else { "this note:" }
      <NoteWarning
        message="Edition {shown.number} has come out meanwhile, with {ending}"
        note={shown.note}
      />
    }
    <div class="row">
      <button class="primary">"Save"</button>
      <button type="button" class="ghost" on.click={on.close()}>"Cancel"</button>
    </div>
  </form>
}
