// A bite without its word. Links, drafts and the count of hints all know a route by its strides.
import ./game { Bite }
import ./grid { Direction }

// All that matters about a bite to where it leaves the ant and the ground.
pub data Stride { facing: Direction, length: Size }

// Whether each bite has the direction and length of its stride.
pub spec fn is_spelling(bites: [Bite], route: [Stride]) -> Bool {
  bites.size == route.size and every i, bite in bites {
    bite.facing == route[i].facing and bite.word.size == route[i].length
  }
}

pub fn strides_of(bites: [Bite]) -> List<Stride> {
  claim is_spelling(bites, result)

  bites.map(bite => Stride { facing: bite.facing, length: bite.word.size })
}
