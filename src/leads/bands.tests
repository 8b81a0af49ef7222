fn band(name: Str, min_score: Points) -> Band { Band { name, min_score } }

test "a band starts at exactly its min_score" {
  bands: Bands = [band("cold", 0), band("warm", 20), band("hot", 60)]
  expect [0, 19, 20, 59, 60, 5000].map(score => level_of(bands, score)) == [0, 0, 1, 1, 2, 2]
}

test "bands that would leave a score without one clear band are refused" {
  expect Bands.of([band("cold", 0)]) is none
  expect Bands.of([band("cold", 1), band("hot", 60)]) is none
  expect Bands.of([band("cold", 0), band("hot", 60), band("warm", 20)]) is none
  expect Bands.of([band("cold", 0), band("warm", 20), band("hot", 20)]) is none
  expect Bands.of([band("cold", 0), band("cold", 20)]) is none
}
