const bed_for_cat: Slip = :stressed_vowels(:cat, :bed)

fn cost_after(opinions: [Opinion]) -> Int? {
  var taste = Taste {}
  for opinion in opinions { taste.learn(bed_for_cat, opinion) }
  taste.cost(bed_for_cat)
}

test "keeping a slip makes it cheaper, and refusing it twice rules it out" {
  expect cost_after([]) == 16
  expect cost_after([:kept]) == 8
  expect cost_after([:refused]) == 32
  expect cost_after([:refused, :refused]) is none
  expect cost_after([:refused, :kept]) == 16
}

test "five refusals rule out even a favorite" (earlier: List<Opinion>) {
  expect cost_after(earlier + List.filled(5, Opinion.refused)) is none
}

test "distant stressed vowels aren't offered, but every vowel has a neighbor" {
  expect Taste {}.cost(:stressed_vowels(:see, :moon)) is none
  vowel = each(Vowel.all)
  expect Vowel.all.any(other => are_neighbors(vowel, other))
}
