type Number = Int where 0 <= it < 6

fn outline_with(links: [(Number, Number)]) -> Outline {
  var features = Map<Text, Feature>()
  for number in 0..6 {
    features["f{number}"] = Feature { title: "F", tests: Set(), relies_on: Set(), at_risk: false }
  }

  for (user, base) in links { features["f{user}"].relies_on.add("f{base}") }
  features
}

test "what falls is what can reach the dropped feature" (
  links: List<(Number, Number)>,
  root: Number,
) {
  var falls = [false; 6]
  falls[root] = true
  for _ in 0..6 {
    for (user, base) in links {
      if falls[base] { falls[user] = true }
    }
  }

  fallen = with_dependents(outline_with(links), Set.of(["f{root}"]))
  for number in 0..6 { expect fallen.has("f{number}") == falls[number] }
}

test "features that rely on each other fall together, and what they rely on stays" {
  features = outline_with([(0, 1), (1, 0), (1, 2), (3, 3)])
  expect with_dependents(features, Set.of(["f0"])).keys().sorted() == ["f0", "f1"]
}
