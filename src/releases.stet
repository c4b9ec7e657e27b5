// Reviewing each region's next catalog, and releasing it to gardeners.
import calls { Seen }
import codec
import fields
import json
import sha256
import server/backend { Staff, Tx }
import ../share/catalog { Catalog }
import ../share/edition { ShownNote }
import ../share/variety { Description }
import ./account
import ./account { Byline }
import ./catalogs
import ./roles
import ./state { Edition, State }

pub type Status = unreleased | changed | current | withdrawn

fn status_of(latest: Edition?, next: Catalog) -> Status {
  edition = latest else return :unreleased
  if edition.is_withdrawn {
    :withdrawn
  } else if edition.catalog == next {
    :current
  } else {
    :changed
  }
}

pub data Summary {
  key region_id: Text,
  name: Text,
  status: Status,
  listed: Int,
  held_back: Int,
  number: Int?,
  released: Byline?,
}

pub Summary is fields.Fields

export query overview(staff: Staff, db: State) -> List<Summary> {
  variety_count = db.all_varieties(staff).size
  db.all_regions(staff).map(((region_id, saved)) => {
    (latest, next) = (db.latest_edition(staff, region_id), db.next_catalog(staff, region_id))
    Summary {
      region_id,
      name: saved.region.name,
      status: status_of(latest, next),
      listed: next.listings.size,
      held_back: variety_count - next.listings.size,
      number: latest?.number,
      released: latest.map(edition => account.byline(db, edition.released)),
    }
  })
}

// All that an editor's decision to release rests on. The digest stands for the whole catalog, and
// `last_note` is the latest edition's, even if that's been withdrawn.
pub data Proposal {
  region_id: Text,
  number: Int,
  status: Status,
  digest: Text,
  last_note: Description,
}

// Two catalogs could only share a digest by a collision in SHA-256, or if their JSON left out a
// figure. share/catalog.tests tests that it doesn't.
spec fn Proposal.is_for(self, catalog: Catalog) -> Bool {
  @digest == codec.hex(sha256.sha256(json.encode(catalog)))
}

fn Proposal.new(region_id: Str, latest: Edition?, next: Catalog) -> Proposal {
  Proposal {
    region_id,
    number: (latest?.number else 0) + 1,
    status: status_of(latest, next),
    digest: codec.hex(sha256.sha256(json.encode(next))),
    last_note: latest?.note else "",
  }
}

pub data LastRelease { number: Int, released: Byline, catalog: Catalog }
pub data Review { proposal: Proposal, next: Catalog, last: LastRelease? }

export query review(staff: Staff, db: State, region_id: Text) -> Review {
  claim if succeeds {
    result.proposal.region_id == region_id and result.proposal.is_for(result.next)
  }

  claim if succeeds {
    result.proposal.last_note == (db.saved_edition(region_id)?.note else "")
  }

  (latest, next) = (db.latest_edition(staff, region_id), db.next_catalog(staff, region_id))
  last = latest.map(edition => LastRelease {
    number: edition.number,
    released: account.byline(db, edition.released),
    catalog: edition.catalog,
  })

  Review { proposal: Proposal(region_id, latest, next), next, last }
}

export mutation release(
  staff: Staff,
  edit db: State,
  edit tx: Tx,
  seen: Seen<Proposal>,
  note: Description,
) {
  // What goes on show is what the editor saw, and nobody has released or withdrawn it since.
  claim if succeeds {
    db.on_show(seen.value.region_id) is some(edition)
      and seen.value.is_for(edition.catalog)
      and edition.number == seen.value.number
      and edition.note == note
  }

  claim if succeeds {
    latest = (old db).saved_edition(seen.value.region_id)
    seen.value.number == (latest?.number else 0) + 1
      and (seen.value.status is :withdrawn) == (latest?.is_withdrawn == true)
  }

  // Its frosts could be saved today, whenever they were.
  claim if succeeds and db.on_show(seen.value.region_id) is some(edition) {
    edition.catalog.region.climate.frost_problem() is none
  }

  // The note that it takes the place of is the one that the editor was sent.
  claim if succeeds and (old db).saved_edition(seen.value.region_id) is some(earlier) {
    earlier.note == seen.value.last_note
  }

  claim every other: Text {
    other == seen.value.region_id or db.saved_edition(other) == (old db).saved_edition(other)
  }

  state.permit(staff.role, :release)
  id = seen.value.region_id
  seen.check_unchanged(
    Proposal(id, db.latest_edition(staff, id), db.next_catalog(staff, id)),
    "This catalog has changed since you saw it. Look it over, and release it again.",
  )
  db.release(tx, id, note)
}

// A proof, which nothing calls. If nothing has changed since the review, and that showed no problem
// with the frosts, an editor's release isn't refused, and puts that very catalog on show.
pub fn fresh_review_is_released(
  staff: Staff,
  edit db: State,
  edit tx: Tx,
  region_id: Text,
  note: Description,
) -> Bool fails nothing {
  claim result

  if roles.with_rank(staff.role) is not :editor | :admin or tx.role != staff.role { return true }
  seen = review(staff, db, region_id) catch _ { return true }
  if seen.next.region.climate.frost_problem() is not none { return true }
  release(staff, edit db, edit tx, Seen.of(seen.proposal), note) catch _ { return false }
  db.on_show(region_id)?.catalog == seen.next
}

spec fn is_same_note(a: Str, b: Str) -> Bool { a == b or (a.is_blank() and b.is_blank()) }

// Returns the new edition's number, or none if the note is as it was.
export mutation change_note(
  staff: Staff,
  edit db: State,
  edit tx: Tx,
  region_id: Text,
  seen: Seen<ShownNote>,
  note: Description,
) -> Int? {
  spec was = (old db).on_show(region_id)

  // Gardeners get no figure that's waiting for a review, and no catalog that was withdrawn.
  claim every id: Text { db.on_show(id)?.catalog == (old db).on_show(id)?.catalog }

  claim every other: Text {
    other == region_id or db.saved_edition(other) == (old db).saved_edition(other)
  }

  // It's accepted from an editor who was shown this edition and its note, unless it would release
  // frosts that couldn't be saved today.
  claim succeeds
    == (roles.with_rank(staff.role) is :editor | :admin
      and roles.with_rank(old tx.role) is :editor | :admin
      and was is some(shown)
      and (seen.value.number == shown.number and seen.value.note == shown.note)
      and (is_same_note(note, shown.note) or shown.catalog.region.climate.frost_problem() is none))

  // Editions are only numbered upward, so a call that's sent again can't make a second.
  claim if succeeds and was is some(shown) {
    if is_same_note(note, shown.note) {
      result is none and db.on_show(region_id) == shown
    } else {
      result == seen.value.number + 1
        and db.on_show(region_id) is some(edition)
        and edition.number == result
        and edition.note == (if note.is_blank() { "" } else { note })
        and (edition.released.user_id == tx.user_id and edition.released.at == tx.now)
    }
  }

  state.permit(staff.role, :release)
  if db.on_show(region_id) is some(shown) {
    seen.check_unchanged(
      catalogs.published(shown).shown_note(),
      "This catalog has changed since you saw it. Look it over, and save again.",
    )
  }

  db.change_note(tx, region_id, note)
}

// `seen_number` keeps a late call from withdrawing a newer edition.
export mutation withdraw(
  staff: Staff,
  edit db: State,
  edit tx: Tx,
  region_id: Text,
  seen_number: Seen<Int>,
) {
  claim if succeeds {
    (old db).on_show(region_id)?.number == seen_number.value and db.on_show(region_id) is none
  }

  claim every other: Text {
    other == region_id or db.saved_edition(other) == (old db).saved_edition(other)
  }

  state.permit(staff.role, :release)
  seen_number.check_unchanged(
    db.latest_edition(staff, region_id)?.number else 0,
    "A newer edition has been released. Look it over before you withdraw it.",
  )
  db.withdraw(tx, region_id)
}
