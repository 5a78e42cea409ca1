test "each of them has three memories" {
  expect Role.potter.history() == [:ledger, :hand, :jug]
  expect Role.apprentice.history() == [:quay, :bucket, :letter]
}

test "every memory can be both hurt and eased" {
  memory = each(Memory.all)
  effects = Meaning.all.map(meaning => touch(memory.owner, meaning))
  expect effects.has(:hurts(memory)) and effects.has(:eases(memory))
}

test "what comforts one of them hurts the other" {
  expect touch(:potter, :parting) == :eases(:ledger)
  expect touch(:apprentice, :parting) == :hurts(:quay)
  expect touch(:apprentice, :care) == :eases(:quay)
  expect touch(:potter, :care) == :hurts(:hand)
}
