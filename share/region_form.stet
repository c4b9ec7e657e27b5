// A region as its form holds it. When two growers change a region at once, the form merges their
// changes part by part, so each part here is one figure.
import ./calendar { Month, MonthDay }
import ./region { Climate, MonthlyAverage, Region }
import ./variety { Description, Name }

// A list whose items have no key is one part. A bare MonthDay would be two, and one grower's month
// could then be saved with another's day.
pub type WholeDate = List<MonthDay> where it.size == 1, "Enter one date."

// Without the key, all twelve would be one part.
pub data MonthRow { key month: Month, average: MonthlyAverage }

pub type MonthRows = List<MonthRow>
  where it.size == 12 and Month.all.all(month => it[Int(month)].month == month),
    "Enter all twelve months."

pub data ClimateForm { spring_frost: WholeDate, fall_frost: WholeDate, months: MonthRows }
pub data RegionForm { name: Name, description: Description, climate: ClimateForm }

// It's sent as a Region.
pub RegionForm is StandIn {
  fn stand_in(self) -> Region { @region() }
  fn from_stand_in(take value: Region) -> RegionForm? { RegionForm(value) }
}

pub fn RegionForm.new(region: Region) -> RegionForm {
  claim result.region() == region

  Climate { spring_frost, fall_frost, temperatures } = region.climate
  months = Month.all.map(month => MonthRow { month, average: temperatures[Int(month)] })
  RegionForm {
    name: region.name,
    description: region.description,
    climate: ClimateForm { spring_frost: [spring_frost], fall_frost: [fall_frost], months },
  }
}

pub fn RegionForm.region(self) -> Region {
  Region { name: @name, description: @description, climate: @climate.climate() }
}

pub fn ClimateForm.climate(self) -> Climate {
  temperatures = @months.map(row => row.average)
  Climate { spring_frost: @spring_frost[0], fall_frost: @fall_frost[0], temperatures }
}
