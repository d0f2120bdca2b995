// The stars that a player has earned.
import json { Json }

pub type Stars = Int where 0 <= it <= 3

pub table stars_for(hints: Size) -> Stars {
  0     => 3
  1..=3 => 2
  else  => 1
}

// The best result for each level, by the level's id.
pub data Scores { best: Map<Text, Stars> = Map() }
pub Scores is Json

pub fn Scores.stars(self, id: Str) -> Stars { @best.get(id) else 0 }

pub fn Scores.record(edit self, id: Str, stars: Stars) {
  claim @stars(id) == max(stars, old @stars(id))

  // Playing one level never costs anything in another.
  claim every other: Text { other == id or @stars(other) == (old self).stars(other) }

  @best[id] = max(stars, @stars(id))
}

pub fn Scores.forget(edit self, id: Str) {
  claim @stars(id) == 0
  claim every other: Text { other == id or @stars(other) == (old self).stars(other) }

  _ = @best.swap_remove(id)
}

expect [0, 1, 3, 4].map(hints => stars_for(hints)) == [3, 2, 2, 1]
