import json
import ./figures { melon, moor, radish, valley }

const candidates = [
  Candidate { id: "m", variety: melon() },
  Candidate { id: "r", variety: radish() },
]

test "the melon that ripens in the valley is left out on the moor" {
  expect compile(valley(), candidates).listings.map(it => it.id) == ["m", "r"]
  expect compile(moor(), candidates).listings.map(it => it.id) == ["r"]
  expect compile(moor(), []).listings.is_empty()
}

test "a catalog whose sowing runs a day late can't even be read" {
  text = json.encode(compile(valley(), candidates))
  expect json.decode<Catalog>(text) == compile(valley(), candidates)

  // Day 168 is June 18, the melon's last.
  expect json.decode<Catalog>(text.replace(`"last":168`, `"last":169`)) fails _
}
