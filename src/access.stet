// Who may see and do what. Queries and mutations get their rows from these functions, and don't
// test the user themselves.
part of state

table refusal(duty: Duty) -> Str {
  :revise  => "Only a grower can change regions and varieties."
  :release => "Only an editor can release or withdraw a catalog."
  :manage  => "Only an admin can do that."
}

pub fn permit(rank: Int, duty: Duty) {
  claim succeeds == roles.with_rank(rank).may(duty)

  if not roles.with_rank(rank).may(duty) { fail calls.forbidden(refusal(duty)) }
}

// ## The growers' figures
// Reading them takes a `Staff`, which the server never makes for a gardener or a visitor.

// Returns them by id, in order of name.
pub fn State.all_regions(self, _: Staff) -> List<(Text, SavedRegion)> {
  @regions.all().to_list().sorted_by(((_, saved)) => saved.region.sort_key())
}

pub fn State.region(self, _: Staff, id: Str) -> SavedRegion {
  @regions.get(id) else fail calls.not_found("That region has been removed.")
}

pub fn State.put_region(edit self, tx: saved_state.Tx, id: Str, region: Region) {
  permit(tx.role, :revise)
  if @regions.find(it => it.name, region.sort_key()) is some((holder, _)) and holder != id {
    fail calls.invalid("Another region has this name.", field: "name")
  }

  if not region.climate.season_has_warmest_month() {
    fail calls.invalid(
      "The warmest month isn't between these frosts. Are they the wrong way round?"
    )
  }

  if @regions.get(id)?.region == region { return }
  @regions.put(id, SavedRegion { region, revised: Stamp(tx) })
}

pub fn State.remove_region(edit self, tx: saved_state.Tx, id: Str) {
  permit(tx.role, :revise)
  @regions.remove(id)
}

// Returns them by id, in a catalog's order.
pub fn State.all_varieties(self, _: Staff) -> List<(Text, SavedVariety)> {
  @varieties.all().to_list().sorted_by(((_, saved)) => saved.variety.sort_key())
}

pub fn State.variety(self, _: Staff, id: Str) -> SavedVariety {
  @varieties.get(id) else fail calls.not_found("That variety has been removed.")
}

pub fn State.put_variety(edit self, tx: saved_state.Tx, id: Str, variety: Variety) {
  permit(tx.role, :revise)
  if @varieties.find(it => it.name, variety.sort_key()) is some((holder, _)) and holder != id {
    fail calls.invalid("That crop already has a variety with this name.", field: "name")
  }

  if @varieties.get(id)?.variety == variety { return }
  @varieties.put(id, SavedVariety { variety, revised: Stamp(tx) })
}

pub fn State.remove_variety(edit self, tx: saved_state.Tx, id: Str) {
  permit(tx.role, :revise)
  @varieties.remove(id)
}
