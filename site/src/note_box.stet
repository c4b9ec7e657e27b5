// The box for an editor's note, which the review screen and a catalog's page both have.

// What's in the box. It follows the latest edition's note until it's typed in or cleared, and then
// keeps its contents, whatever editions come out.
pub helper note_box(latest_note: Str) {
  var typed: Text? = none
  pub live text = @typed else latest_note

  pub fn enter(words: Text) { @typed = words }
  pub fn start_over() { @typed = none }
}

pub view NoteField(label: Str, box: note_box, ...textarea) {
  <div>
    <label>
      {label}
      <textarea name="note" rows="3" value={box.text} on.input={box.enter(value)} ...></textarea>
    </label>
  </div>
}

// Goes beside the box, to show a note that the editor may be about to replace.
pub view NoteWarning(message: Str, note: Str) {
  <div class="alert warning last-note" role="status">
    <p>{message}</p>
    if not note.is_blank() { <blockquote>{note}</blockquote> }
  </div>
}
