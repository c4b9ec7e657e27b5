// Who may see and do what. Other code gets its rows from these functions, or asks `permit`, and
// doesn't test the user itself.
part of state

table refusal(duty: Duty) -> Str {
  :revise  => "Only a grower can change regions and varieties."
  :release => "Only an editor can release or withdraw a catalog."
  :manage  => "Only an admin can do that."
}

pub fn permit(rank: Int, duty: Duty) {
  claim succeeds == roles.with_rank(rank).may(duty)

  if not roles.with_rank(rank).may(duty) { fail calls.forbidden(refusal(duty)) }
}

// ## Released catalogs
// Anyone may read these, unless they've been withdrawn.

pub fn State.on_show(self, region_id: Str) -> Edition? {
  claim (result is not none) == (@editions.row(region_id)?.is_withdrawn == false)
  claim if result is not none { result == @editions.row(region_id) }

  edition = try @editions.get(region_id)
  if edition.is_withdrawn { none } else { edition }
}

// Returns them by their regions' ids.
pub fn State.all_on_show(self) -> List<(Text, Edition)> {
  claim every (id, edition) in result { @editions.row(id) == edition and not edition.is_withdrawn }
  claim every id: Text {
    if @editions.row(id)?.is_withdrawn == false {
      any shown in result { shown.0 == id }
    }
  }

  @editions.all().to_list().filter(((_, edition)) => not edition.is_withdrawn)
}

// ## Gardens
// Each is private to its gardener, even from admins.

pub fn State.garden_of(self, user: User) -> Garden {
  claim result == @saved_garden(user.id)

  stored = @gardens.get(user.id) else return Garden {}
  own(user, stored) else panic("a garden is saved under its owner's id")
}

// Returns none if the garden is someone else's.
pub fn own(user: User, stored: Private<Garden>) -> Garden? {
  claim if result is not none { stored.owner == user.id }

  stored.read(private_rows.read_as(user.id))
}

// The garden of whoever is making this change. A proof can't tell that a mutation's `User` is the
// one that the rules see, so a mutation uses this.
pub fn State.garden_to_change(self, tx: saved_state.Tx) -> Garden {
  claim result == @saved_garden(tx.user_id)

  stored = @gardens.get(tx.user_id) else return Garden {}
  stored.read(private_rows.read_as(tx.user_id)) else panic("a garden is saved under its owner's id")
}

pub fn State.put_garden(edit self, tx: saved_state.Tx, take garden: Garden) {
  @gardens.put(tx.user_id, Private(tx.user_id, garden))
}

// ## What hasn't been released
// Reading this takes a `Staff`, which the server never makes for a gardener or a visitor.

pub fn State.latest_edition(self, _: Staff, region_id: Str) -> Edition? { @editions.get(region_id) }

pub fn State.next_catalog(self, _: Staff, region_id: Str) -> Catalog {
  @compile(region_id) else fail region_is_gone()
}

// Returns them by id, in order of name.
pub fn State.all_regions(self, _: Staff) -> List<(Text, SavedRegion)> {
  @regions.all_by(it => it.name).to_list()
}

pub fn State.region(self, _: Staff, id: Str) -> SavedRegion {
  @regions.get(id) else fail region_is_gone()
}

// Returns them by id, in a catalog's order.
pub fn State.all_varieties(self, _: Staff) -> List<(Text, SavedVariety)> {
  @varieties.all_by(it => it.name).to_list()
}

pub fn State.variety(self, _: Staff, id: Str) -> SavedVariety {
  @varieties.get(id) else fail calls.not_found("That variety has been removed.")
}

fn region_is_gone() -> calls.CallError { calls.not_found("That region has been removed.") }
