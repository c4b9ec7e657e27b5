// A region's next catalog, for the editor to look over and release.
import calls
import widgets/dialog
import widgets/tabs
import widgets/toasts
import ../../share/catalog { Catalog }
import ../../share/variety { Description }
import ../../src/account
import ../../src/releases { LastRelease, Proposal }
import ../../src/varieties
import ./calendar_chart { CalendarChart, Frame, ListingRow }
import ./changes
import ./changes { Change }
import ./held_back { HeldBackTable }
import ./layout { Shell }
import ./note_box { note_box, NoteField, NoteWarning }
import ./parts { BackLink, Signed }
import ./releases_screen { StatusBadge }
import ./stop_once { stopping_once }

type Pane = calendar | held_back

view ReviewScreen(
  region_id: Text,
  edit pane: Pane = :calendar,
) at "/releases/{region_id}" in Shell {
  live me = await Server.account.profile()
  live review = await Server.releases.review(region_id)
  live everything = await Server.varieties.list()
  live next = @review.next
  live problem = @next.region.climate.frost_problem()
  live held_back = @everything.filter(row => @next.listing(row.id) is none)
  live stop_once = stopping_once(@review.proposal)

  <title>"Release {@next.region.name}"</title>
  <BackLink href="/releases">"Releases"</BackLink>
  <header>
    <hgroup>
      <h1>{@next.region.name} " " <StatusBadge status={@review.proposal.status}/></h1>
      if @review.last is some(last) {
        <p>"Edition {last.number} was released " <Signed byline={last.released}/></p>
      }
    </hgroup>
    if @review.last is some(last) and @review.proposal.status != :withdrawn {
      <div class="row">
        <a class="button" href="/catalogs/{region_id}">"See what gardeners see"</a>
        if @me.duties.has(:release) {
          <WithdrawButton region_id={region_id} last={last} stop_once={@stop_once}/>
        }
      </div>
    }
  </header>
  if @problem is some(problem) {
    <div class="alert danger frost-problem" role="status">
      <p>{problem}</p>
      <p>
        "A grower has to mend " <a href="/regions/{region_id}">"this region's figures"</a>
        " before its catalog can be released."
      </p>
    </div>
  }
  <div class="workbench lopsided">
    <ChangeList last={@review.last} next={@next}/>
    if @me.duties.has(:release) {
      <ReleaseForm
        proposal={@review.proposal}
        stop_once={@stop_once}
        is_blocked={@problem is not none}
      />
    } else {
      <p class="card muted">"Only an editor can release this catalog."</p>
    }
  </div>
  <tabs.Tabs
    id="panes"
    aria-label="The next edition"
    items={Pane.all}
    selected={@pane}
    on.select={@pane = value}
  >
    view label(choice) {
      match choice {
        :calendar => "Listed ({@next.listings.size})"
        :held_back => "Held back ({@held_back.size})"
      }
    }
  </tabs.Tabs>
  <tabs.Panel id="panes">
    match @pane {
      :calendar => <Preview catalog={@next}/>
      :held_back => <HeldBackTable climate={@next.region.climate} rows={@held_back}/>
    }
  </tabs.Panel>
}

view Preview(catalog: Catalog) {
  live frame = Frame.of(catalog)

  if catalog.listings.is_empty() {
    <p class="empty">"No variety can ripen here, so this catalog would be empty."</p>
  } else {
    <CalendarChart frame={@frame}>
      for listing in catalog.listings {
        <ListingRow frame={@frame} listing={listing} href="/varieties/{listing.id}"/>
      }
    </CalendarChart>
  }
}

view ReleaseForm(proposal: Proposal, stop_once: stopping_once<Proposal>, is_blocked: Bool) {
  live box = note_box(proposal.last_note)

  fn release(note: Description) {
    number = proposal.number
    outcome = Proposal { ..proposal, number: number + 1, status: :current, last_note: note }
    await stop_once.send_or_stop(
      outcome,
      () => (await Server.releases.review(outcome.region_id)).proposal,
      seen => await Server.releases.release(seen, note),
    )
    toasts.show("Edition {number} is out.", kind: :success)
  }

  <form
    class="card"
    key={proposal.region_id}
    on.submit={
      // allow(unchecked-edit): `stop_once` sends the note that this replaces
      await release(form)
      form.reset()
      @box.start_over()
    }
  >
    <NoteField label="A note to gardeners (optional)" box={@box}/>
    if not proposal.last_note.is_blank() and @box.text != proposal.last_note {
      fate = if @box.text.is_blank() { "drop" } else { "replace" }
      <NoteWarning
        message="Releasing will {fate} the note of edition {proposal.number - 1}:"
        note={proposal.last_note}
      />
    }
    <button class.primary={proposal.status != :current} disabled={is_blocked}>
      "Release edition {proposal.number}"
    </button>
  </form>
}

view WithdrawButton(region_id: Str, last: LastRelease, stop_once: stopping_once<Proposal>) {
  live decision = calls.deciding_on(last.number)

  fn withdraw() {
    question = "Withdraw edition {last.number}?"
    detail = "Gardeners will have no catalog for this region until you release another."
    if await dialog.confirm(question, detail, accept: "Withdraw it", is_destructive: true) {
      await Server.releases.withdraw(region_id, @decision.seen)
      stop_once.dont_stop_for(next => { next.status = :withdrawn })
    }
  }

  <button class="ghost danger" on.click={await withdraw()}>"Withdraw"</button>
}

view ChangeList(last: LastRelease?, next: Catalog) {
  <div class="card stack">
    if last is some(earlier) {
      found = changes.between(earlier.catalog, next)
      <h2>"Changes since edition {earlier.number}"</h2>
      if found.is_empty() {
        <p class="muted">"The growers have changed nothing that affects it."</p>
      }
      <ul class="changes">
        for change in found { <ChangeRow change={change}/> }
      </ul>
    } else {
      <h2>"The first edition"</h2>
      <p class="muted">
        "Gardeners can't see this region yet. Look over the calendar below, and then release it."
      </p>
    }
  </div>
}

view ChangeRow(change: Change) {
  <li>
    <div class="row">
      <strong>{change.title}</strong>
      match change.kind {
        :added => <span class="badge success">"Added"</span>
        :dropped => <span class="badge danger">"Dropped"</span>
        :revised => {}
      }
    </div>
    for difference in change.differences key difference.what {
      <p>"{difference.what}: " <del>{difference.was}</del> " → " <ins>{difference.now}</ins></p>
    }
  </li>
}
