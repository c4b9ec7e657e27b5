// The figures that the tests share. They're round, so that each answer can be worked out by hand.
// No region here is named after one of the sample's, whose climates and dates are different.
import ./calendar { Month, MonthDay }
import ./region { Climate, MonthlyAverage, Region }
import ./variety { Need, Variety, Weeks }

pub fn on(month: Month, day: Int) -> MonthDay { MonthDay { month, day } }

// Above 10 °C, it has 5 a day from May 11, 10 in June, 12 in July, 10 in August and 5 until
// September 19. That's 105 + 300 + 372 + 310 + 95 = 1,182 degree-days.
pub fn valley(july: MonthlyAverage = 22.0, fall_frost: MonthDay = on(:september, 20)) -> Region {
  climate = Climate {
    spring_frost: on(:may, 10),
    fall_frost,
    temperatures: [-2.0, 0.0, 4.0, 9.0, 15.0, 20.0, july, 20.0, 15.0, 9.0, 4.0, 0.0],
  }

  Region { name: "Warm Valley", description: "Sheltered.", climate }
}

// Above 10 °C, it has 2 a day from June 11, 5 in July and 4 until August 30. That's
// 40 + 155 + 120 = 315 degree-days.
pub fn moor() -> Region {
  climate = Climate {
    spring_frost: on(:june, 10),
    fall_frost: on(:august, 31),
    temperatures: [-5.0, -4.0, 0.0, 4.0, 8.0, 12.0, 15.0, 14.0, 9.0, 5.0, 0.0, -3.0],
  }

  Region { name: "High Moor", description: "", climate }
}

// It's south of the equator, and has 10 a day above 10 °C from November 1 to March 31.
pub fn southland() -> Region {
  climate = Climate {
    spring_frost: on(:october, 31),
    fall_frost: on(:april, 1),
    temperatures: [20.0, 20.0, 20.0, 9.0, 6.0, 3.0, 3.0, 4.0, 6.0, 9.0, 20.0, 20.0],
  }

  Region { name: "Southland", description: "", climate }
}

// Above 10 °C, it has 4 a day from May 11, 9 in June, 12 in July, 11 in August and 6 in September.
pub fn prairie(name: variety.Name = "Open Prairie") -> Region {
  climate = Climate {
    spring_frost: on(:may, 10),
    fall_frost: on(:october, 1),
    temperatures: [-8.0, -6.0, 0.0, 7.0, 14.0, 19.0, 22.0, 21.0, 16.0, 9.0, 2.0, -5.0],
  }

  Region { name, description: "", climate }
}

pub fn melon(warmth: Int = 900) -> Variety {
  Variety { name: "Amber", crop: "Melon", description: "Sweet.", need: Need { base: 10.0, warmth } }
}

pub fn early_gold(name: variety.Name = "Early Gold", crop: variety.Name = "Melon") -> Variety {
  Variety { name, crop, description: "", need: Need { base: 10.0, warmth: 300 } }
}

pub fn radish() -> Variety {
  Variety { name: "Ruby", crop: "Radish", description: "", need: Need { base: 5.0, warmth: 300 } }
}

// Each week indoors gives these two 70 degree-days.
pub fn brandywine(warmth: Int = 1_400, weeks: Weeks? = 6) -> Variety {
  need = Need { base: 10.0, warmth }
  Variety { name: "Brandywine", crop: "Tomato", description: "", need, weeks_indoors: weeks }
}

pub fn midget(warmth: Int = 880, weeks: Weeks? = 4) -> Variety {
  Variety { ..brandywine(warmth: warmth, weeks: weeks), name: "Minnesota Midget", crop: "Melon" }
}
