// Who may see and do what. Queries and mutations get their rows from these functions, and don't
// test the user themselves.
part of state

table refusal(duty: Duty) -> Str {
  :revise  => "Only a grower can change regions and varieties."
  :release => "Only an editor can release or withdraw a catalog."
  :manage  => "Only an admin can do that."
}

pub fn permit(rank: Int, duty: Duty) {
  claim succeeds == roles.with_rank(rank).may(duty)

  if not roles.with_rank(rank).may(duty) { fail calls.forbidden(refusal(duty)) }
}

// ## Released catalogs
// Anyone may read these, unless they've been withdrawn.

pub fn State.on_show(self, region_id: Str) -> Edition? {
  claim (result is not none) == (@editions.row(region_id)?.is_withdrawn == false)
  claim if result is not none { result == @editions.row(region_id) }

  edition = try @editions.get(region_id)
  if edition.is_withdrawn { none } else { edition }
}

// Returns them by their regions' ids.
pub fn State.all_on_show(self) -> List<(Text, Edition)> {
  claim every (id, edition) in result { @editions.row(id) == edition and not edition.is_withdrawn }
  claim every id: Text {
    if @editions.row(id)?.is_withdrawn == false {
      any shown in result { shown.0 == id }
    }
  }

  @editions.all().to_list().filter(((_, edition)) => not edition.is_withdrawn)
}

// ## Gardens
// Each is private to its gardener, even from admins.

pub fn State.garden_of(self, user: User) -> Garden {
  claim result == @saved_garden(user.id)

  stored = @gardens.get(user.id) else return Garden {}
  own(user, stored) else panic("a garden is saved under its owner's id")
}

// Returns none if the garden is someone else's.
pub fn own(user: User, stored: Private<Garden>) -> Garden? {
  claim if result is not none { stored.owner == user.id }

  stored.read(private_rows.read_as(user.id))
}

// The garden of whoever is making this change. A proof can't tell that a mutation's `User` is the
// one that the rules see, so a mutation uses this.
pub fn State.garden_to_change(self, tx: saved_state.Tx) -> Garden {
  claim result == @saved_garden(tx.user_id)

  stored = @gardens.get(tx.user_id) else return Garden {}
  stored.read(private_rows.read_as(tx.user_id)) else panic("a garden is saved under its owner's id")
}

pub fn State.put_garden(edit self, tx: saved_state.Tx, take garden: Garden) {
  @gardens.put(tx.user_id, Private(tx.user_id, garden))
}

// ## Releasing

pub fn State.latest_edition(self, _: Staff, region_id: Str) -> Edition? { @editions.get(region_id) }

pub fn State.next_catalog(self, _: Staff, region_id: Str) -> Catalog {
  @compile(region_id) else fail region_is_gone()
}

pub fn State.release(edit self, tx: saved_state.Tx, region_id: Str, note: Description) {
  // The rules alone would also let it keep the catalog that's on show, if the note is new.
  claim if succeeds {
    @editions.row(region_id)?.catalog == (old self).compile(region_id)
  }

  permit(tx.role, :release)
  catalog = @compile(region_id) else fail region_is_gone()
  check_frosts(catalog.region)  // An earlier build may have saved them.
  number = (@editions.get(region_id)?.number else 0) + 1
  @editions.put(region_id, Edition { number, catalog, note, released: Stamp(tx) })
}

// The new edition has the catalog that's on show, since its editor hasn't reviewed any revisions.
// Returns its number, or none if the note is as it was.
pub fn State.change_note(
  edit self,
  tx: saved_state.Tx,
  region_id: Str,
  typed: Description,
) -> Int? {
  permit(tx.role, :release)
  shown = @on_show(region_id) else fail calls.invalid("This catalog has been withdrawn.")
  if not @regions.has(region_id) { panic("a catalog that's on show has a region") }
  note: Description = if typed.is_blank() { "" } else { typed }
  if note == shown.note or (typed.is_blank() and shown.note.is_blank()) { return none }

  // An earlier build may have released them.
  if shown.catalog.region.climate.frost_problem() is not none {
    fail calls.invalid(
      "This edition's frosts are wrong, so it can't be released again. Once a grower has mended them, change the note under Releases."
    )
  }

  number = shown.number + 1
  @editions.put(region_id, Edition { number, catalog: shown.catalog, note, released: Stamp(tx) })
  number
}

pub fn State.withdraw(edit self, tx: saved_state.Tx, region_id: Str) {
  permit(tx.role, :release)
  edition = @on_show(region_id) else fail calls.invalid("Gardeners already can't see this catalog.")
  @editions.put(region_id, Edition { ..edition, is_withdrawn: true })
}

fn check_frosts(region: Region) {
  if region.climate.frost_problem() is some(problem) { fail calls.invalid(problem) }
}

fn region_is_gone() -> calls.CallError { calls.not_found("That region has been removed.") }

// ## The growers' figures
// Reading them takes a `Staff`, which the server never makes for a gardener or a visitor.

fn check_shows(name: Str, field: Str) {
  if look_of(name).is_empty() {
    fail calls.invalid("Enter a name of up to 60 characters.", field: field)
  }
}

// Returns them by id, in order of name.
pub fn State.all_regions(self, _: Staff) -> List<(Text, SavedRegion)> {
  @regions.all_by(it => it.name).to_list()
}

pub fn State.region(self, _: Staff, id: Str) -> SavedRegion {
  @regions.get(id) else fail region_is_gone()
}

pub fn State.put_region(edit self, tx: saved_state.Tx, id: Str, region: Region) {
  claim if succeeds and (old self).saved_region(id)?.name != region.name {
    every other: Text { other == id or @saved_region(other)?.look() != region.look() }
  }

  permit(tx.role, :revise)
  check_shows(region.name, "name")

  // A twin that an earlier build saved may keep its name while its figures are revised.
  was = @regions.get(id)?.region
  holders = @regions.all_with_key(it => it.look, region.look()).keys()
  if was?.name != region.name and holders.any(holder => holder != id) {
    fail calls.invalid("Another region has this name.", field: "name")
  }

  check_frosts(region)
  if was == region { return }
  @regions.put(id, SavedRegion { region, revised: Stamp(tx) })
}

pub fn State.remove_region(edit self, tx: saved_state.Tx, id: Str) {
  permit(tx.role, :revise)
  if @on_show(id) is not none {
    fail calls.invalid(
      "Gardeners are using this region's catalog. Ask an editor to withdraw it first."
    )
  }

  @regions.remove(id)
}

// Returns them by id, in a catalog's order.
pub fn State.all_varieties(self, _: Staff) -> List<(Text, SavedVariety)> {
  @varieties.all_by(it => it.name).to_list()
}

pub fn State.variety(self, _: Staff, id: Str) -> SavedVariety {
  @varieties.get(id) else fail calls.not_found("That variety has been removed.")
}

pub fn State.put_variety(edit self, tx: saved_state.Tx, id: Str, variety: Variety) {
  spec earlier = (old self).saved_variety(id)
  claim if succeeds and (earlier?.name != variety.name or earlier?.crop != variety.crop) {
    every other: Text {
      other == id or @saved_variety(other)?.look() != variety.look()
    }
  }

  permit(tx.role, :revise)
  check_shows(variety.name, "name")
  check_shows(variety.crop, "crop")
  was = @varieties.get(id)?.variety
  is_renamed = was?.name != variety.name or was?.crop != variety.crop
  holders = @varieties.all_with_key(it => it.look, variety.look()).keys()
  if is_renamed and holders.any(holder => holder != id) {
    fail calls.invalid("That crop already has a variety with this name.", field: "name")
  }

  if was == variety { return }
  @varieties.put(id, SavedVariety { variety, revised: Stamp(tx) })
}

pub fn State.remove_variety(edit self, tx: saved_state.Tx, id: Str) {
  permit(tx.role, :revise)
  @varieties.remove(id)
}
