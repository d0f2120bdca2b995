// The hints that count against the player in one attempt at a level.
import json { Json }
import ./game { Bite }
import ./hints { Hint }
import ./stride { Stride, strides_of }

type Kind = nudge | answer | go_back

// A position is known by the strides that led to it.
data Charge { position: List<Stride>, kind: Kind }

pub type Tally { charges: Set<Charge> = Set() }
pub Tally is Json

pub fn Tally.new() -> Tally { Tally {} }

pub fn Tally.size(self) -> Size { @charges.size }

// A withheld answer tells the player nothing new, and nor does an unsure hint, so they're of no
// kind.
table kind_of(hint: Hint) -> Kind? {
  :nudge(_)    => :nudge
  :answer(_)   => :answer
  :go_back(_)  => :go_back
  :withheld(_) => none
  :unsure      => none
}

// Notes a hint that was given after these bites.
pub fn Tally.note(edit self, bites: [Bite], hint: Hint) {
  spec is_free = hint is :withheld(_) | :unsure
  claim @size() == old @size() + (if is_free or (old self).covers(bites, hint) { 0 } else { 1 })
  claim is_free or @covers(bites, hint)

  // Nothing else is paid for by this, and nothing that was paid for is forgotten.
  claim every other_bites: List<Bite> {
    every other: Hint {
      @covers(other_bites, other)
        == ((old self).covers(other_bites, other) or is_repeat(bites, hint, other_bites, other))
    }
  }

  kind = kind_of(hint) else return
  @charges.add(Charge { position: strides_of(bites), kind })
}

// Whether this hint has been counted at the position that these bites lead to.
spec fn Tally.covers(self, bites: [Bite], hint: Hint) -> Bool {
  any charge in @charges {
    kind_of(hint) == charge.kind and charge.position.size == bites.size and every i, bite in bites {
      charge.position[i].facing == bite.facing and charge.position[i].length == bite.word.size
    }
  }
}

// Whether two hints are of one kind, and came after bites of the same directions and lengths.
spec fn is_repeat(bites: [Bite], hint: Hint, other_bites: [Bite], other: Hint) -> Bool {
  (hint, other) is (:nudge(_), :nudge(_)) | (:answer(_), :answer(_)) | (:go_back(_), :go_back(_))
    and bites.size == other_bites.size
    and every i, bite in bites {
      bite.facing == other_bites[i].facing and bite.word.size == other_bites[i].word.size
    }
}
