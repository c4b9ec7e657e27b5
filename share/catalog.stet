// A region's catalog: the varieties that can ripen there, and their windows.
import json { Json }
import ./calendar { Day }
import ./region { Region }
import ./ripening
import ./ripening { Windows }
import ./variety { Variety }

pub data Candidate { key id: Text, variety: Variety }
pub data Listing { key id: Text, variety: Variety, windows: Windows }

// It has its own copy of every figure, so a later revision can't reach it. No catalog can be made,
// saved or sent whose dates don't follow from those figures.
pub data Catalog { region: Region, listings: List<Listing> }
  where listings.all(it => ripening.windows(region.climate, it.variety.need) == it.windows)

pub Catalog is Json

pub fn Catalog.listing(self, id: Str) -> Listing? {
  claim (result is none) == every it in @listings { it.id != id }
  claim if result is some(found) { found.id == id and @listings.has(found) }

  @listings.first_where(it => it.id == id)
}

pub spec fn can_ripen(region: Region, variety: Variety) -> Bool {
  any day: Day { ripening.is_safe_to_sow(region.climate, variety.need, day) }
}

spec fn is_listing_of(listing: Listing, candidate: Candidate) -> Bool {
  listing.id == candidate.id and listing.variety == candidate.variety
}

pub fn compile(region: Region, candidates: [Candidate]) -> Catalog {
  claim result.region == region

  // Every variety that can ripen is listed.
  claim every candidate in candidates {
    if can_ripen(region, candidate.variety) {
      any listing in result.listings { is_listing_of(listing, candidate) }
    }
  }

  // Nothing is made up.
  claim every listing in result.listings {
    any candidate in candidates { is_listing_of(listing, candidate) }
  }

  // Nothing is listed twice.
  claim if candidates.all_distinct(it => it.id) { result.listings.all_distinct(it => it.id) }

  var listings = List<Listing>()
  for Candidate { id, variety } in candidates {
    windows = ripening.windows(region.climate, variety.need) else continue
    listings.push(Listing { id, variety, windows })
  }

  Catalog { region, listings }
}

// The brief's promise to gardeners, for any listing of any catalog, however that was made.
pub proof fn keeps_its_promise(catalog: Catalog, listing: Listing, day: Day) {
  require catalog.listings.has(listing)

  spec climate = catalog.region.climate
  spec need = listing.variety.need
  claim can_ripen(catalog.region, listing.variety)
  claim listing.windows.sowing.has(day)
    == (climate.spring() < day < climate.fall()
      and ripening.gathered(climate, need.base, day, climate.fall()) >= need.warmth * 10)
  claim ripening.are_right(climate, need, listing.windows)
}
