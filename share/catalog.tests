import json
import ./calendar { MonthDay }
import ./figures { melon, moor, radish, valley }

const candidates = [
  Candidate { id: "m", variety: melon() },
  Candidate { id: "r", variety: radish() },
]

test "the melon that ripens in the valley is left out on the moor" {
  expect compile(valley(), candidates).listings.map(it => it.id) == ["m", "r"]
  expect compile(moor(), candidates).listings.map(it => it.id) == ["r"]
  expect compile(moor(), []).listings.is_empty()
}

test "a catalog whose sowing runs a day late can't even be read" {
  text = json.encode(compile(valley(), candidates))
  expect json.decode<Catalog>(text) == compile(valley(), candidates)

  // Day 168 is June 18, the melon's last.
  expect json.decode<Catalog>(text.replace(`"last":168`, `"last":169`)) fails _
}

// A release compares digests of the JSON, so a figure that it left out could change unseen.
test "a catalog's JSON has every figure" (
  name: variety.Name,
  description: variety.Description,
  spring_frost: MonthDay,
  fall_frost: MonthDay,
  averages: [region.MonthlyAverage; 12],
  varieties: List<Candidate>,
) {
  climate = region.Climate { spring_frost, fall_frost, temperatures: averages.map(it => it) }
  for place in [valley(), Region { name, description, climate }] {
    made = compile(place, varieties)
    expect json.decode<Catalog>(json.encode(made)) == made
  }
}
