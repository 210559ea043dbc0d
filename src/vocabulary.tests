import ./word_examples

test "every entry of a list has an example that no other entry matches" {
  (list, examples) = each(
    (word_lists.negations, word_examples.negation_examples),
    (word_lists.negative_endings, word_examples.negation_examples),
    (word_lists.attributions, word_examples.attribution_examples),
    (word_lists.saying_verbs, word_examples.saying_verb_examples),
    (word_lists.hedges, word_examples.hedge_examples),
    (word_lists.lookalikes, word_examples.lookalike_examples),
    (word_lists.owner_endings, word_examples.owner_examples),
    (word_lists.agent_endings, word_examples.agent_examples),
    (word_lists.circumstance_endings, word_examples.circumstance_examples),
    (word_lists.modifiers, word_examples.modifier_examples),
  )

  matched =
    examples.words().map(word => list.words().filter(entry => matches(word, entry)).join(" "))
  for entry in list.words() { expect matched.has(entry) }
}

test "every listed word is in the spelling that words are compared in" {
  list = each(
    word_lists.negations, word_lists.negative_endings, word_lists.lookalikes,
    word_lists.attributions, word_lists.hedges,
  )
  expect words.spelling(list) == list
}
