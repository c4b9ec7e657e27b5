// The form that adds a region or revises one.
import calls
import editing { Draft }
import router
import widgets/dialog
import widgets/toasts
import ../../share/calendar { Month, MonthDay }
import ../../share/region { Climate }
import ../../share/region_form { RegionForm, WholeDate }
import ../../src/account
import ../../src/regions
import ./layout { Field, Shell }
import ./parts { BackLink, SaveButtons, saved_message, Signed }
import ./previews { RegionPreview }
import ../../src/varieties

view NewRegionScreen() at "/regions/new" in Shell {
  live me = await Server.account.profile()
  live seeds = await Server.varieties.list()
  live may_revise = @me.duties.has(:revise)
  var draft = Draft<RegionForm>.blank().preset((edit new) => {
    new.climate.spring_frost.add().month.set(:may)
    new.climate.fall_frost.add().month.set(:october)
    for month in Month.all { new.climate.months.add().month.set(month) }
  })

  fn add(entered: RegionForm) {
    _ = await Server.regions.add(entered.region())
    finish(saved_message)
  }

  <title>"Add a region"</title>
  <BackLink href="/regions">"Regions"</BackLink>
  <h1>"Add a region"</h1>
  <div class="workbench">
    <form class="card" edits={edit @draft} key={1} on.submit={await add(form)}>
      <RegionFields draft={edit @draft} disabled={not @may_revise}/>
      <SaveButtons may_revise={@may_revise} is_new={true} on.cancel={router.push("/regions")}/>
    </form>
    <RegionPreview climate={@draft.climate.value()?.climate()} seeds={@seeds}/>
  </div>
}

view RegionEditor(id: Text) at "/regions/{id}" in Shell {
  live me = await Server.account.profile()
  live row = await Server.regions.one(id)
  live seeds = await Server.varieties.list()
  live may_revise = @me.duties.has(:revise)
  live decision = calls.deciding_on(@row.region)
  var draft = Draft.of(RegionForm(@row.region))

  fn remove() {
    name = copy @row.region.name
    detail = "Its frost dates and temperatures will be lost."
    if await dialog.confirm("Remove {name}?", detail, accept: "Remove it", is_destructive: true) {
      await Server.regions.remove(id, @decision.seen)
      finish("{name} has been removed.")
    }
  }

  <title>{@row.region.name}</title>
  <BackLink href="/regions">"Regions"</BackLink>
  <hgroup>
    <h1>{@row.region.name}</h1>
    <p>"Last revised " <Signed byline={@row.revised}/></p>
  </hgroup>
  <div class="workbench">
    <form
      class="card"
      edits={edit @draft}
      key={id}
      on.submit={
        await Server.regions.revise(id, form)
        finish(saved_message)
      }
    >
      <RegionFields draft={edit @draft} saved={@row.region.climate} disabled={not @may_revise}/>
      <SaveButtons
        may_revise={@may_revise}
        is_new={false}
        on.cancel={router.push("/regions")}
        on.remove={await remove()}
      />
    </form>
    <RegionPreview climate={@draft.climate.value()?.climate()} seeds={@seeds}/>
  </div>
}

fn finish(message: Str) {
  toasts.show(message, kind: :success)
  router.push("/regions")
}

view RegionFields(edit draft: Draft<RegionForm>, saved: Climate? = none, ...fieldset) {
  <fieldset class="plain" ...>
    <Field label="Name" value={edit @draft.name} required autocomplete="off"/>
    <div>
      <label>"Description" <textarea rows="2" value={edit @draft.description}></textarea></label>
    </div>
    <div class="field-pair">
      <FrostFields
        label="Last spring frost"
        date={edit @draft.climate.spring_frost}
        saved={saved?.spring_frost}
      />
      <FrostFields
        label="First fall frost"
        date={edit @draft.climate.fall_frost}
        saved={saved?.fall_frost}
      />
    </div>
    <fieldset>
      <legend>"Average temperature, over day and night (°C)"</legend>
      <div class="months">
        for i, month in Month.all key i {
          <Field
            label={month.short_title()}
            value={edit @draft.climate.months[i].average}
            required
            autocomplete="off"
          />
        }
      </div>
    </fieldset>
  </fieldset>
}

view FrostFields(label: Str, edit date: Draft<WholeDate>, saved: MonthDay?) {
  live saved_text = saved.map(it => "{it.month.title} {it.day}") else ""

  // The saved date when the form opened. It's the fields' key, so it has to stay as it is.
  var first_text = @saved_text

  // Comparing with `first_text` isn't enough, since another grower may change the date and then
  // change it back. This grower is still asked to choose then, and has to be shown that date.
  var has_changed = false

  task notice_change {
    run while @saved_text != @first_text

    @has_changed = true
  }

  // After a reload or Back, what was typed is put back field by field. The key stops that if the
  // saved date is another by then.
  <fieldset class="frost-date" key={@first_text}>
    <legend>{label}</legend>
    <div>
      <select aria-label="{label}: month" value={edit @date[0].month}>
        for month in Month.all { <option value={month.name}>{month.title}</option> }
      </select>
      <input
        aria-label="{label}: day"
        inputmode="numeric"
        placeholder="Day"
        value={edit @date[0].day}
        required
      />
    </div>
    // Stet's own question only quotes a part that's one field.
    if @has_changed and @date[0].value() != saved {
      <small class="warning" role="status">"Another grower has saved {@saved_text}."</small>
    }
  </fieldset>
}
