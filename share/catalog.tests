import json
import ./calendar { MonthDay }
import ./figures { brandywine, melon, midget, moor, prairie, radish, valley }

const candidates = [
  Candidate { id: "m", variety: melon() },
  Candidate { id: "r", variety: radish() },
]

test "the melon that ripens in the valley is left out on the moor" {
  expect compile(valley(), candidates).listings.map(it => it.id) == ["m", "r"]
  expect compile(moor(), candidates).listings.map(it => it.id) == ["r"]
  expect compile(moor(), []).listings.is_empty()
}

test "a catalog whose sowing runs a day late can't even be read" {
  text = json.encode(compile(valley(), candidates))
  expect json.decode<Catalog>(text) == compile(valley(), candidates)

  // Day 168 is June 18, the melon's last.
  expect json.decode<Catalog>(text.replace(`"last":168`, `"last":169`)) fails _
}

test "a variety is held back only if it has neither a sowing day nor a planting-out day" {
  seeds = [brandywine(), midget(), midget(weeks: none), brandywine(warmth: 1_668)]
  listings = compile(prairie(), seeds.map(variety => Candidate { id: "", variety })).listings
  expect listings.map(it => it.variety) == seeds[..3]
  expect listings.map(it => (it.outdoors is not none, it.indoors is not none))
    == [(false, true), (true, true), (true, false)]

  // Its weeks make no difference to a sowing.
  expect listings[1].outdoors == listings[2].outdoors
}

test "a catalog whose start or planting out runs a day late can't be read either" {
  text = json.encode(compile(prairie(), [Candidate { id: "b", variety: brandywine() }]))
  expect json.decode<Catalog>(text).listings.size == 1

  // Days 129 and 171 are May 10 and June 21.
  for last in [129, 171] {
    expect json.decode<Catalog>(text.replace("\"last\":{last}", "\"last\":{last + 1}")) fails _
  }
}

// A release compares digests of the JSON, so a figure that it left out could change unseen.
test "a catalog's JSON has every figure" (
  name: variety.Name,
  description: variety.Description,
  spring_frost: MonthDay,
  fall_frost: MonthDay,
  averages: [region.MonthlyAverage; 12],
  varieties: List<Candidate>,
) {
  climate = region.Climate { spring_frost, fall_frost, temperatures: averages.map(it => it) }
  for place in [valley(), Region { name, description, climate }] {
    made = compile(place, varieties)
    expect json.decode<Catalog>(json.encode(made)) == made
  }
}
