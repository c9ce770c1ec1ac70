const costs: List<TokenCosts> = [TokenCosts { insert: 2, delete: 3 }, TokenCosts { insert: none }]

test "an insertion feeds a token without consuming one" {
  step = Step.insert(0)
  expect step.fed() == 0 and step.consumed() is none and step.cost(costs) == 2
}

test "a deletion consumes a token without feeding it" {
  step = Step.delete(0)
  expect step.fed() is none and step.consumed() == 0 and step.cost(costs) == 3
}

test "an advance does both, and is free" {
  step = Step.advance(1)
  expect step.fed() == 1 and step.consumed() == 1 and step.cost(costs) == 0
}
