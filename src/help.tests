// These figures are README.md's. Other tests check that the game uses them.
test "the rules give the real figures" {
  sentence = each(
    "An opening lets in 4 in the south wall, 3 in the east or west and 2 in the north.",
    "No room can have more than 10.",
    "Up to 5 jobs a year: 1 to brick up a bay, 3 to open one, and 2 to merge two openings.",
    "gets 50% of the town's tax, less 2 points for each point that its houses' average daylight is below 60,",
  )
  expect rules.words().list().join(" ").contains(sentence)
}
