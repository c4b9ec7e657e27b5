// What a release would change for gardeners, in words for the editor.
import ../../share/calendar { Month }
import ../../share/catalog { Catalog, Listing }
import ../../share/region { Region }
import ../../share/ripening { Days }
import ../../share/variety

pub data Difference { what: Text, was: Text, now: Text }

pub type Kind = added | dropped | revised

// `id` is the variety's, or "" for the region's own figures.
pub data Change { key id: Text, kind: Kind, title: Text, differences: List<Difference> = [] }

// The region comes first, and then the varieties that are dropped or added, which matter most.
pub fn between(last: Catalog, next: Catalog) -> List<Change> {
  var changes = List<Change>()
  if last.region != next.region {
    differences = compare(region_facts(last.region), region_facts(next.region))
    changes.push(Change { id: "", kind: :revised, title: next.region.name, differences })
  }

  for listing in last.listings {
    if next.listing(listing.id) is none { changes.push(Change(:dropped, listing)) }
  }

  for listing in next.listings {
    if last.listing(listing.id) is none { changes.push(Change(:added, listing)) }
  }

  for listing in next.listings {
    earlier = last.listing(listing.id) else continue
    differences = compare(listing_facts(earlier), listing_facts(listing))
    if not differences.is_empty() {
      changes.push(Change { ..Change(:revised, listing), differences })
    }
  }

  changes
}

fn Change.new(kind: Kind, listing: Listing) -> Change {
  Change { id: listing.id, kind, title: listing.variety.title() }
}

// Pairs of a label and a value.
type Facts = List<(Text, Text)>

fn compare(before: Facts, after: Facts) -> List<Difference> {
  var differences = List<Difference>()
  for i, (what, was) in before {
    if after[i].1 != was { differences.push(Difference { what, was, now: after[i].1 }) }
  }

  differences
}

// These two name every field, so one that's added later won't compile until it's listed.
fn region_facts(place: Region) -> Facts {
  Region { name, description, climate } = place
  region.Climate { spring_frost, fall_frost, temperatures } = climate
  var facts: Facts = [
    ("Name", name),
    ("Description", description),
    ("Spring frost", calendar.label(spring_frost.number())),
    ("Fall frost", calendar.label(fall_frost.number())),
  ]

  for i, month in Month.all { facts.push((month.title, "{temperatures[i]} °C")) }
  facts
}

fn listing_facts(listing: Listing) -> Facts {
  variety.Variety { name, crop, description, need, weeks_indoors } = listing.variety
  [
    ("Name", name),
    ("Crop", crop),
    ("Description", description),
    ("Base", "{need.base} °C"),
    ("Degree-days", need.warmth.with_commas()),
    ("Weeks indoors", weeks_indoors.map(weeks => "{weeks}") else "none"),
    ("Sow", label(listing.outdoors?.sowing)),
    ("Pick", label(listing.outdoors?.picking)),
    ("Start indoors", label(listing.indoors?.starting)),
    ("Plant out", label(listing.indoors?.planting_out)),
    ("Pick after planting out", label(listing.indoors?.picking)),
  ]
}

fn label(days: Days?) -> Text { days?.label() else "none" }
