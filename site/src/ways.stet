// The two ways to grow a listed variety, and the days on which one planting needs its gardener.
import ../../share/calendar { Day }
import ../../share/catalog { Listing }
import ../../share/region { Climate }
import ../../share/ripening { Days, IndoorWindows, Windows }
import ../../share/variety { Need, Weeks }

pub type Way = sowing(windows: Windows) | indoor_start(windows: IndoorWindows, weeks: Weeks)

// Each of these returns none if that way isn't listed.
pub fn sowing_of(listing: Listing) -> Way? { Way.sowing(try listing.outdoors) }

pub fn indoor_start_of(listing: Listing) -> Way? {
  Way.indoor_start(try listing.indoors, try listing.variety.weeks_indoors)
}

pub fn Way.weeks(self) -> Weeks? {
  if self is :indoor_start(_, weeks) { weeks } else { none }
}

pub fn Way.first_start(self) -> Day? {
  if self is :indoor_start(windows, _) { windows.starting.first } else { none }
}

// The days on which it can go in the ground.
pub fn Way.window(self) -> Days {
  match self {
    :sowing(windows) => windows.sowing
    :indoor_start(windows, _) => windows.planting_out
  }
}

// When it goes in the ground if it's sown or started on the date of `day`, if it can be.
pub fn Way.planted_if_begun(self, day: Day) -> Day? {
  match self {
    :sowing(windows) => windows.sowing.day_like(day)
    :indoor_start(windows, _) => windows.out_for(try windows.starting.day_like(day))
  }
}

// These are days of the season. Only an indoor start has a `start`.
pub data Schedule { start: Day?, planted: Day, ripe: Day }

// Returns none if `planted` is outside the window.
pub fn Way.schedule(self, climate: Climate, need: Need, planted: Day) -> Schedule? {
  match self {
    :sowing(_) => Schedule {
      start: none,
      planted,
      ripe: try ripening.ripening_day(climate, need, planted),
    }
    :indoor_start(windows, weeks) => Schedule {
      start: windows.start_for(planted),
      planted,
      ripe: try ripening.seedlings_ripening_day(climate, need, weeks, planted),
    }
  }
}

pub fn Schedule.first_day(self) -> Day { @start else @planted }
