// The form that adds a variety or revises one.
import calls
import editing { Draft }
import router
import text_search
import widgets/combobox { Combobox }
import widgets/dialog
import widgets/toasts
import ../../share/variety { Variety }
import ../../src/varieties { VarietyRow }
import ./layout { Field, Shell }
import ./parts { BackLink, SaveButtons, saved_message, Signed }
import ./previews { VarietyPreview }
import ../../src/account
import ../../src/regions

view NewVarietyScreen() at "/varieties/new" in Shell {
  live me = await Server.account.profile()
  live others = await Server.varieties.list()
  live places = await Server.regions.list()
  live may_revise = @me.duties.has(:revise)
  var draft = Draft<Variety>.blank()

  <title>"Add a variety"</title>
  <BackLink href="/varieties">"Varieties"</BackLink>
  <h1>"Add a variety"</h1>
  <div class="workbench">
    <form
      class="card"
      edits={edit @draft}
      key={1}
      on.submit={
        _ = await Server.varieties.add(form)
        finish(saved_message)
      }
    >
      <VarietyFields draft={edit @draft} others={@others} disabled={not @may_revise}/>
      <SaveButtons may_revise={@may_revise} is_new={true} on.cancel={router.push("/varieties")}/>
    </form>
    <VarietyPreview draft={@draft} places={@places}/>
  </div>
}

view VarietyEditor(id: Text) at "/varieties/{id}" in Shell {
  live me = await Server.account.profile()
  live others = await Server.varieties.list()
  live row = await Server.varieties.one(id)
  live places = await Server.regions.list()
  live may_revise = @me.duties.has(:revise)
  live decision = calls.deciding_on(@row.variety)
  var draft = Draft.of(@row.variety)

  fn remove() {
    name = copy @row.variety.name
    detail = "It stays in each released catalog until that's released again."
    if await dialog.confirm("Remove {name}?", detail, accept: "Remove it", is_destructive: true) {
      await Server.varieties.remove(id, @decision.seen)
      finish("{name} has been removed.")
    }
  }

  <title>{@row.variety.title()}</title>
  <BackLink href="/varieties">"Varieties"</BackLink>
  <hgroup>
    <h1>{@row.variety.name}</h1>
    <p>"Last revised " <Signed byline={@row.revised}/></p>
  </hgroup>
  <div class="workbench">
    <form
      class="card"
      edits={edit @draft}
      key={id}
      on.submit={
        await Server.varieties.revise(id, form)
        finish(saved_message)
      }
    >
      <VarietyFields draft={edit @draft} others={@others} disabled={not @may_revise}/>
      <SaveButtons
        may_revise={@may_revise}
        is_new={false}
        on.cancel={router.push("/varieties")}
        on.remove={await remove()}
      />
    </form>
    <VarietyPreview draft={@draft} places={@places}/>
  </div>
}

fn finish(message: Str) {
  toasts.show(message, kind: :success)
  router.push("/varieties")
}

view VarietyFields(edit draft: Draft<Variety>, others: [VarietyRow], ...fieldset) {
  <fieldset class="plain" ...>
    <div class="field-pair">
      <Field label="Name" value={edit @draft.name} required autocomplete="off"/>
      <CropField crop={edit @draft.crop} others={others}/>
    </div>
    <div class="field-pair">
      <Field label="Base temperature (°C)" value={edit @draft.need.base} required/>
      <Field
        label="Needed warmth (degree-days)"
        inputmode="numeric"
        value={edit @draft.need.warmth}
        required
      />
    </div>
    <small class="muted">
      "Each day adds its degrees above the base. With a base of 10 °C, a day at 18 °C adds 8, and a day at 7 °C adds nothing."
    </small>
    <Field label="Weeks indoors" inputmode="numeric" value={edit @draft.weeks_indoors}/>
    <small class="muted">
      "How long its seedlings grow indoors before they're planted out, with each day taken to be at 20 °C. Leave this blank if it's only sown outdoors."
    </small>
    <div>
      <label>"Description" <textarea rows="3" value={edit @draft.description}></textarea></label>
    </div>
  </fieldset>
}

// Suggests the crops that are in use, so that one isn't spelled in two ways.
view CropField(edit crop: Draft<variety.Name>, others: [VarietyRow]) {
  live crops =
    variety.crops_of(others.map(row => row.variety)).filter((look, _) => look != "").values()

  <div class="crop-field">
    <label for="crop">"Crop"</label>
    <Combobox
      id="crop"
      text={@crop.text()}
      options={@crops.filter(name => text_search.contains(name, @crop.text()))}
      form-part={edit @crop}
      on.input={editing.enter(edit @crop, value)}
      on.pick={editing.enter(edit @crop, value)}
    >
      view row(name) { {name} }
    </Combobox>
  </div>
}
