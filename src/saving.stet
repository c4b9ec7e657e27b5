// The staff's changes to the figures and the editions. Each asks `permit` whether this person may
// make it, and then refuses what can't be saved, with a reason that they can act on.
part of state

// ## Figures

pub fn State.put_region(edit self, tx: saved_state.Tx, id: Str, region: Region) {
  claim if succeeds and (old self).saved_region(id)?.name != region.name {
    every other: Text { other == id or @saved_region(other)?.look() != region.look() }
  }

  permit(tx.role, :revise)
  check_shows(region.name, "name")

  // A twin that an earlier build saved may keep its name while its figures are revised.
  was = @regions.get(id)?.region
  holders = @regions.all_with_key(it => it.look, region.look()).keys()
  if was?.name != region.name and holders.any(holder => holder != id) {
    fail calls.invalid("Another region has this name.", field: "name")
  }

  check_frosts(region)
  if was == region { return }
  @regions.put(id, SavedRegion { region, revised: Stamp(tx) })
}

pub fn State.remove_region(edit self, tx: saved_state.Tx, id: Str) {
  permit(tx.role, :revise)
  if @on_show(id) is not none {
    fail calls.invalid(
      "Gardeners are using this region's catalog. Ask an editor to withdraw it first."
    )
  }

  @regions.remove(id)
}

pub fn State.put_variety(edit self, tx: saved_state.Tx, id: Str, variety: Variety) {
  spec earlier = (old self).saved_variety(id)
  claim if succeeds and (earlier?.name != variety.name or earlier?.crop != variety.crop) {
    every other: Text {
      other == id or @saved_variety(other)?.look() != variety.look()
    }
  }

  permit(tx.role, :revise)
  check_shows(variety.name, "name")
  check_shows(variety.crop, "crop")
  was = @varieties.get(id)?.variety
  is_renamed = was?.name != variety.name or was?.crop != variety.crop
  holders = @varieties.all_with_key(it => it.look, variety.look()).keys()
  if is_renamed and holders.any(holder => holder != id) {
    fail calls.invalid("That crop already has a variety with this name.", field: "name")
  }

  if was == variety { return }
  @varieties.put(id, SavedVariety { variety, revised: Stamp(tx) })
}

pub fn State.remove_variety(edit self, tx: saved_state.Tx, id: Str) {
  permit(tx.role, :revise)
  @varieties.remove(id)
}

fn check_shows(name: Str, field: Str) {
  if look_of(name).is_empty() {
    fail calls.invalid("Enter a name of up to 60 characters.", field: field)
  }
}

fn check_frosts(region: Region) {
  if region.climate.frost_problem() is some(problem) { fail calls.invalid(problem) }
}

// ## Editions

pub fn State.release(edit self, tx: saved_state.Tx, region_id: Str, note: Description) {
  // The rules alone would also let it keep the catalog that's on show, if the note is new.
  claim if succeeds {
    @editions.row(region_id)?.catalog == (old self).compile(region_id)
  }

  permit(tx.role, :release)
  catalog = @compile(region_id) else fail region_is_gone()
  check_frosts(catalog.region)  // An earlier build may have saved them.
  number = (@editions.get(region_id)?.number else 0) + 1
  @editions.put(region_id, Edition { number, catalog, note, released: Stamp(tx) })
}

// The new edition has the catalog that's on show, since its editor hasn't reviewed any revisions.
// Returns its number, or none if the note is as it was.
pub fn State.change_note(
  edit self,
  tx: saved_state.Tx,
  region_id: Str,
  typed: Description,
) -> Int? {
  permit(tx.role, :release)
  shown = @on_show(region_id) else fail calls.invalid("This catalog has been withdrawn.")
  if not @regions.has(region_id) { panic("a catalog that's on show has a region") }
  note = note_as_saved(typed)
  if note == note_as_saved(shown.note) { return none }

  // An earlier build may have released them.
  if shown.catalog.region.climate.frost_problem() is not none {
    fail calls.invalid(
      "This edition's frosts are wrong, so it can't be released again. Once a grower has mended them, change the note under Releases."
    )
  }

  number = shown.number + 1
  @editions.put(region_id, Edition { number, catalog: shown.catalog, note, released: Stamp(tx) })
  number
}

pub fn State.withdraw(edit self, tx: saved_state.Tx, region_id: Str) {
  permit(tx.role, :release)
  edition = @on_show(region_id) else fail calls.invalid("Gardeners already can't see this catalog.")
  @editions.put(region_id, Edition { ..edition, is_withdrawn: true })
}
