// A region's catalog: the varieties that can ripen there, and their windows.

import json { Json }
import server/store
import ./calendar { Day }
import ./region { Climate, Region }
import ./ripening
import ./ripening { IndoorWindows, Windows }
import ./variety { Variety }

pub data Candidate { key id: Text, variety: Variety }

// A variety may be sown outdoors, started indoors, or both.
pub data Listing {
  key id: Text,
  variety: Variety,
  outdoors: Windows?,
  indoors: IndoorWindows? = none,
}

// Earlier builds saved this field as `windows`, when sowing outdoors was the only way. It keeps
// that name on the disk, so that their editions still open.
pub Listing is store.Row { outdoors as "windows" }

// Returns none if the variety is held back, which is when it has neither way.
pub fn ways(climate: Climate, variety: Variety) -> (Windows?, IndoorWindows?)? {
  outdoors = ripening.windows(climate, variety.need)
  indoors = ripening.indoor_windows(climate, variety.need, variety.weeks_indoors)
  if outdoors is none and indoors is none { return none }
  (outdoors, indoors)
}

// It has its own copy of every figure, so a later revision can't reach it. No catalog can be made,
// saved or sent whose dates don't follow from those figures.
pub data Catalog { region: Region, listings: List<Listing> }
  where listings.all(it => ways(region.climate, it.variety) == (it.outdoors, it.indoors))

pub Catalog is Json

pub fn Catalog.listing(self, id: Str) -> Listing? {
  claim (result is none) == every it in @listings { it.id != id }
  claim if result is some(found) { found.id == id and @listings.has(found) }

  @listings.first_where(it => it.id == id)
}

pub spec fn can_ripen(region: Region, variety: Variety) -> Bool {
  (any day: Day { ripening.is_safe_to_sow(region.climate, variety.need, day) })
    or (variety.weeks_indoors is some(weeks) and any day: Day {
      ripening.is_safe_to_plant_out(region.climate, variety.need, weeks, day)
    })
}

spec fn is_listing_of(listing: Listing, candidate: Candidate) -> Bool {
  listing.id == candidate.id and listing.variety == candidate.variety
}

pub fn compile(region: Region, candidates: [Candidate]) -> Catalog {
  claim result.region == region

  // Every variety that can ripen is listed.
  claim every candidate in candidates {
    if can_ripen(region, candidate.variety) {
      any listing in result.listings { is_listing_of(listing, candidate) }
    }
  }

  // Nothing is made up.
  claim every listing in result.listings {
    any candidate in candidates { is_listing_of(listing, candidate) }
  }

  // Nothing is listed twice.
  claim if candidates.all_distinct(it => it.id) { result.listings.all_distinct(it => it.id) }

  var listings = List<Listing>()
  for Candidate { id, variety } in candidates {
    (outdoors, indoors) = ways(region.climate, variety) else continue
    listings.push(Listing { id, variety, outdoors, indoors })
  }

  Catalog { region, listings }
}

// The promise to gardeners, for any listing of any catalog, however that was made.
pub proof fn keeps_its_promise(catalog: Catalog, listing: Listing, day: Day) {
  require catalog.listings.has(listing)

  spec climate = catalog.region.climate
  spec need = listing.variety.need
  claim can_ripen(catalog.region, listing.variety)

  // The variety's weeks indoors have no part in this.
  claim (listing.outdoors is some(windows) and windows.sowing.has(day))
    == (climate.spring() < day < climate.fall()
      and ripening.gathered(climate, need.base, day, climate.fall()) >= need.warmth * 10)
  claim if listing.outdoors is some(windows) { ripening.are_right(climate, need, windows) }

  claim (listing.indoors is some(windows) and windows.planting_out.has(day))
    == (listing.variety.weeks_indoors is some(weeks)
      and climate.spring() < day < climate.fall()
      and 7 * weeks * max(0, 200 - need.base.units)
          + ripening.gathered(climate, need.base, day, climate.fall())
        >= need.warmth * 10)
  claim if listing.indoors is some(windows) {
    listing.variety.weeks_indoors is some(weeks)
      and ripening.are_right_indoors(climate, need, weeks, windows)
      and windows.start_for(day) == day - 7 * weeks
  }
}
