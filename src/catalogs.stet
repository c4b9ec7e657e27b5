// The released catalogs, which anyone may read.
import calls
import ../share/edition { Published }
import ../share/region { Region }
import ./state { Edition, State }

pub data Cover { key region_id: Text, region: Region, variety_count: Int }

export query list(db: State) -> List<Cover> by anyone {
  covers = db.all_on_show().map(((region_id, edition)) => Cover {
    region_id,
    region: edition.catalog.region,
    variety_count: edition.catalog.listings.size,
  })

  covers.sorted_by(cover => cover.region.sort_key())
}

export query one(db: State, region_id: Text) -> Published by anyone {
  claim succeeds == (db.on_show(region_id) is not none)
  claim if succeeds and db.on_show(region_id) is some(edition) {
    result.catalog == edition.catalog
      and result.number == edition.number
      and result.note == edition.note
  }

  published(db.on_show(region_id) else fail no_catalog())
}

pub fn published(take edition: Edition) -> Published {
  Edition { number, released, note, catalog, .. } = take edition
  Published { number, released_at: released.at, note, catalog }
}

// It's the same whether or not growers are working on such a region.
pub fn no_catalog() -> calls.CallError { calls.not_found("There's no catalog for that region.") }
