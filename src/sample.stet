// Regions and varieties to try the app with. The figures are plausible, but they're invented.
import calls
import server/backend { Staff, Tx }
import ../share/calendar { Month, MonthDay }
import ../share/region { Climate, Region }
import ../share/variety { Need, Variety }
import ./people
import ./state { State }

// It releases nothing, and it's never mixed with real figures.
export mutation load(staff: Staff, edit db: State, edit tx: Tx) {
  claim if succeeds { people.is_admin(staff) }
  claim every id: Text { db.saved_edition(id) == (old db).saved_edition(id) }

  state.permit(staff.role, :manage)
  if not db.all_regions(staff).is_empty() or not db.all_varieties(staff).is_empty() {
    fail calls.invalid("The sample can only be loaded while there are no regions or varieties.")
  }

  for region in regions {
    id = tx.new_id()
    db.put_region(tx, id, region)
  }

  for it in Seed.all {
    id = tx.new_id()
    need = Need { base: it.base, warmth: it.warmth }
    db.put_variety(tx, id, Variety {
      name: it.title,
      crop: it.crop,
      description: it.about,
      need,
      weeks_indoors: it.weeks,
    })
  }
}

fn on(month: Month, day: Int) -> MonthDay { MonthDay { month, day } }

const regions = [
  Region {
    name: "Apricot Valley",
    description: "A sheltered river valley with long, hot summers.",
    climate: Climate {
      spring_frost: on(:april, 14),
      fall_frost: on(:october, 22),
      temperatures: [1.5, 4.0, 8.5, 12.5, 17.0, 21.5, 24.5, 23.5, 19.0, 12.5, 6.0, 2.0],
    },
  },
  Region {
    name: "Fog Coast",
    description: "Frosts are rare, but the sea keeps every summer cool.",
    climate: Climate {
      spring_frost: on(:march, 12),
      fall_frost: on(:november, 24),
      temperatures: [7.0, 7.5, 8.5, 10.0, 12.0, 14.0, 15.5, 16.0, 15.0, 12.5, 9.5, 7.0],
    },
  },
  Region {
    name: "Larch Highlands",
    description: "High meadows, where summer is bright and brief.",
    climate: Climate {
      spring_frost: on(:june, 4),
      fall_frost: on(:september, 11),
      temperatures: [-8.0, -6.5, -2.0, 3.5, 9.0, 14.0, 17.0, 16.0, 11.0, 5.0, -2.0, -7.0],
    },
  },
  Region {
    name: "Lake Plain",
    description: "Open farmland with a late spring and a warm July.",
    climate: Climate {
      spring_frost: on(:may, 9),
      fall_frost: on(:october, 4),
      temperatures: [-5.5, -4.0, 1.5, 8.0, 14.0, 19.5, 22.0, 21.0, 16.5, 10.0, 3.5, -2.5],
    },
  },
  Region {
    name: "Southern Downs",
    description: "South of the equator, so the season runs through the new year.",
    climate: Climate {
      spring_frost: on(:october, 8),
      fall_frost: on(:april, 26),
      temperatures: [20.5, 20.0, 17.5, 13.5, 9.5, 6.5, 6.0, 7.5, 10.0, 13.0, 16.0, 18.5],
    },
  },
]

table Seed | crop: Str | title: Str | base: variety.BaseTemperature | warmth: variety.DegreeDays
    | weeks: variety.Weeks? | about: Str {
  bean         | "Bean"       | "Provider"          | 10.0 | 560   | none | "A dependable bush bean."
  beet         | "Beet"       | "Chioggia"          | 4.5  | 780   | none | "Ringed in red and white."
  carrot       | "Carrot"     | "Scarlet Nantes"    | 4.0  | 1_050 | none | "Blunt, crisp and sweet."
  cucumber     | "Cucumber"   | "Marketmore"        | 10.0 | 720   | none | "Dark, and never bitter."
  lettuce      | "Lettuce"    | "Little Gem"        | 4.0  | 640   | none | "A small, dense romaine."
  melon        | "Melon"      | "Charentais"        | 10.0 | 1_450 | 4    | "Orange and perfumed."
  quick_melon  | "Melon"      | "Minnesota Midget"  | 10.0 | 880   | 4    | "Tiny, for short summers."
  okra         | "Okra"       | "Clemson Spineless" | 15.0 | 750   | none | "Loves a hot month."
  pea          | "Pea"        | "Sugar Ann"         | 4.5  | 700   | none | "An early dwarf snap pea."
  radish       | "Radish"     | "French Breakfast"  | 4.0  | 340   | none | "Mild, and very quick."
  squash       | "Squash"     | "Waltham Butternut" | 10.0 | 1_200 | none | "Keeps until spring."
  corn         | "Sweet corn" | "Golden Bantam"     | 10.0 | 980   | none | "Eight rows of gold."
  tomato       | "Tomato"     | "Brandywine"        | 10.0 | 1_400 | 6    | "Huge, pink and slow."
  quick_tomato | "Tomato"     | "Glacier"           | 8.0  | 900   | 6    | "Sets fruit in the cold."
  watermelon   | "Watermelon" | "Moon and Stars"    | 13.0 | 1_250 | 4    | "Speckled like the sky."
}
