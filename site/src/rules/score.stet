// The stars that a player has earned.
import json { Json }

pub type Stars = Int where 0 <= it <= 3

pub table stars_for(hints: Size) -> Stars {
  0     => 3
  1..=3 => 2
  else  => 1
}

// The best result for each level, by the level's name.
pub data Scores { best: Map<Text, Stars> = Map() }
pub Scores is Json

pub fn Scores.stars(self, name: Str) -> Stars { @best.get(name) else 0 }

pub fn Scores.record(edit self, name: Str, stars: Stars) {
  claim @stars(name) == max(stars, old @stars(name))

  // Playing one level never costs anything in another.
  claim every other: Text { other == name or @stars(other) == (old self).stars(other) }

  @best[name] = max(stars, @stars(name))
}

expect [0, 1, 3, 4].map(hints => stars_for(hints)) == [3, 2, 2, 1]
