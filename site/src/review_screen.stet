// A region's next catalog, for the editor to look over and release.
import calls
import widgets/dialog
import widgets/tabs
import widgets/toasts
import ../../share/catalog { Catalog }
import ../../share/variety { Description }
import ../../src/account
import ../../src/releases { LastRelease, Proposal, Review }
import ../../src/varieties
import ./calendar_chart { CalendarChart, Frame, ListingRow }
import ./changes
import ./changes { Change }
import ./held_back { HeldBackTable }
import ./layout { Shell }
import ./news { watching }
import ./parts { BackLink, Signed }
import ./releases_screen { StatusBadge }

type Pane = calendar | held_back

view ReviewScreen(
  region_id: Text,
  edit pane: Pane = :calendar,
) at "/releases/{region_id}" in Shell {
  live me = await Server.account.profile()
  live review = await Server.releases.review(region_id)
  live everything = await Server.varieties.list()
  live next = @review.next
  live problem = @next.region.climate.frost_problem()
  live held_back = @everything.filter(row => @next.listing(row.id) is none)
  live news = watching(@review.proposal)

  <title>"Release {@next.region.name}"</title>
  <BackLink href="/releases">"Releases"</BackLink>
  <header>
    <hgroup>
      <h1>{@next.region.name} " " <StatusBadge status={@review.proposal.status}/></h1>
      if @review.last is some(last) {
        <p>"Edition {last.number} was released " <Signed byline={last.released}/></p>
      }
    </hgroup>
    if @review.last is some(last) and @review.proposal.status != :withdrawn {
      <div class="row">
        <a class="button" href="/catalogs/{region_id}">"See what gardeners see"</a>
        if @me.duties.has(:release) {
          <WithdrawButton region_id={region_id} last={last} news={@news}/>
        }
      </div>
    }
  </header>
  if @problem is some(problem) {
    <div class="alert danger frost-problem" role="status">
      <p>{problem}</p>
      <p>
        "A grower has to mend " <a href="/regions/{region_id}">"this region's figures"</a>
        " before its catalog can be released."
      </p>
    </div>
  }
  <div class="workbench lopsided">
    <ChangeList last={@review.last} next={@next}/>
    if @me.duties.has(:release) {
      <ReleaseForm review={@review} news={@news} is_blocked={@problem is not none}/>
    } else {
      <p class="card muted">"Only an editor can release this catalog."</p>
    }
  </div>
  <tabs.Tabs
    id="panes"
    aria-label="The next edition"
    items={Pane.all}
    selected={@pane}
    on.select={@pane = value}
  >
    view label(choice) {
      match choice {
        :calendar => "Listed ({@next.listings.size})"
        :held_back => "Held back ({@held_back.size})"
      }
    }
  </tabs.Tabs>
  <tabs.Panel id="panes">
    match @pane {
      :calendar => <Preview catalog={@next}/>
      :held_back => <HeldBackTable climate={@next.region.climate} rows={@held_back}/>
    }
  </tabs.Panel>
}

view Preview(catalog: Catalog) {
  live frame = Frame.of(catalog)

  if catalog.listings.is_empty() {
    <p class="empty">"No variety can ripen here, so this catalog would be empty."</p>
  } else {
    <CalendarChart frame={@frame}>
      for listing in catalog.listings {
        <ListingRow frame={@frame} listing={listing} href="/varieties/{listing.id}"/>
      }
    </CalendarChart>
  }
}

view ReleaseForm(review: Review, news: watching<Proposal>, is_blocked: Bool) {
  // It's none while the box is untouched, and so follows the latest edition's note.
  var typed: Text? = none

  fn release(note: Description) {
    number = review.proposal.number
    outcome = Proposal { ..review.proposal, number: number + 1, status: :current, last_note: note }
    await news.press(
      outcome,
      () => (await Server.releases.review(outcome.region_id)).proposal,
      seen => await Server.releases.release(seen, note),
    )
    toasts.show("Edition {number} is out.", kind: :success)
  }

  <form
    class="card"
    key={review.proposal.region_id}
    on.submit={
      // allow(unchecked-edit): `news` sends the note that this replaces
      await release(form)
      form.reset()
      @typed = none
    }
  >
    <div>
      <label>
        "A note to gardeners (optional)"
        <textarea
          name="note"
          rows="3"
          value={@typed else review.proposal.last_note}
          on.input={@typed = value}
        ></textarea>
      </label>
    </div>
    if @typed is some(typed) { <LastNote proposal={review.proposal} typed={typed}/> }
    <button class.primary={review.proposal.status != :current} disabled={is_blocked}>
      "Release edition {review.proposal.number}"
    </button>
  </form>
}

// Shows the latest edition's note whenever a release would take it away.
view LastNote(proposal: Proposal, typed: Str) {
  if not proposal.last_note.is_blank() and typed != proposal.last_note {
    fate = if typed.is_blank() { "drop" } else { "replace" }
    <div class="alert warning last-note" role="status">
      <p>"Releasing will {fate} the note of edition {proposal.number - 1}:"</p>
      <blockquote>{proposal.last_note}</blockquote>
    </div>
  }
}

view WithdrawButton(region_id: Str, last: LastRelease, news: watching<Proposal>) {
  live decision = calls.deciding_on(last.number)

  fn withdraw() {
    question = "Withdraw edition {last.number}?"
    detail = "Gardeners will have no catalog for this region until you release another."
    if await dialog.confirm(question, detail, accept: "Withdraw it", is_destructive: true) {
      await Server.releases.withdraw(region_id, @decision.seen)
      news.expect_own(next => { next.status = :withdrawn })
    }
  }

  <button class="ghost danger" on.click={await withdraw()}>"Withdraw"</button>
}

view ChangeList(last: LastRelease?, next: Catalog) {
  <div class="card stack">
    if last is some(earlier) {
      found = changes.between(earlier.catalog, next)
      <h2>"Changes since edition {earlier.number}"</h2>
      if found.is_empty() {
        <p class="muted">"The growers have changed nothing that affects it."</p>
      }
      <ul class="changes">
        for change in found { <ChangeRow change={change}/> }
      </ul>
    } else {
      <h2>"The first edition"</h2>
      <p class="muted">
        "Gardeners can't see this region yet. Look over the calendar below, and then release it."
      </p>
    }
  </div>
}

view ChangeRow(change: Change) {
  <li>
    <div class="row">
      <strong>{change.title}</strong>
      match change.kind {
        :added => <span class="badge success">"Added"</span>
        :dropped => <span class="badge danger">"Dropped"</span>
        :revised => {}
      }
    </div>
    for difference in change.differences key difference.what {
      <p>"{difference.what}: " <del>{difference.was}</del> " → " <ins>{difference.now}</ins></p>
    }
  </li>
}
