// The people and figures that the tests share. The numbers are round, so that each answer can be
// worked out by hand.
import server/scenarios { TestClient }
import ../share/variety { Need, Variety }
import ./people { invited }

pub fn grower() -> TestClient { invited("gus", :grower).0 }
pub fn editor() -> TestClient { invited("edda", :editor).0 }

pub fn melon(warmth: Int = 900) -> Variety {
  Variety { name: "Amber", crop: "Melon", description: "Sweet.", need: Need { base: 10.0, warmth } }
}

pub fn radish() -> Variety {
  Variety { name: "Ruby", crop: "Radish", description: "", need: Need { base: 5.0, warmth: 300 } }
}
