import ./samples { west }

test "a hint counts once for each position and kind" {
  var tally = Tally()
  (cat, act, at, oak) = (west("CAT"), west("ACT"), west("AT"), west("OAK"))
  steps: List<(List<Bite>, Hint, Int)> = [
    ([], :nudge(cat), 1),
    ([], :answer(cat), 2),
    ([], :nudge(cat), 2),
    ([cat], :withheld(oak), 2),
    ([cat], :unsure, 2),
    ([cat], :nudge(oak), 3),
    ([act], :nudge(oak), 3),
    ([at], :nudge(oak), 4),
    ([Bite { facing: :east, word: "CAT" }], :nudge(oak), 5),
    ([cat, at], :go_back(1), 6),
    ([act, at], :go_back(1), 6),
    ([at, cat], :go_back(1), 7),
  ]
  for (bites, hint, total) in steps {
    tally.note(bites, hint)
    expect tally.size() == total
  }
}
