test "the survivors are the best, with no score repeated" {
  candidates =
    [5, 3, 9, 3, 7, 5].map(total => Candidate { layout: Layout.alphabetical(), score: total })
  expect survivors(candidates, 3).map(candidate => candidate.score) == [3, 5, 7]
}
