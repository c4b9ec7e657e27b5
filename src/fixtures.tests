// The people that the scenes share.
import server/scenarios { TestClient }
import ./people { invited }

pub fn grower() -> TestClient { invited("gus", :grower).0 }
pub fn editor() -> TestClient { invited("edda", :editor).0 }
