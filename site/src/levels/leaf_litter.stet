// The first levels, which teach biting, turning and seeds.
import ./written { WrittenLevel }

pub const levels: List<WrittenLevel> = [
  WrittenLevel {
    name: "First Snap",
    tip: "Spell a word from the three letters ahead, then bite. The recoil throws you three squares backward.",
    map: """
      . . . . ~ ~ . .
      . . . . ~ ~ ~ .
      T A N @ ~ ~ ^ .
      . . . ~ ~ ~ . .
      . . . ~ ~ . . .
      """,
    route: "west ANT",
  },
  WrittenLevel {
    name: "Round the Bend",
    tip: "Turning is free. To fly south, face north.",
    map: """
      . ~ ~ . . . . . K
      . . ~ . . . . . O
      . . . . . . ~ . A
      R F N E @ ~ ~ ~ .
      . . . . . ~ ~ ~ ~
      . . . . . . . ~ ~
      . . . . . . . . ^
      """,
    route: "west FERN, north OAK",
  },
  WrittenLevel {
    name: "Pick Your Bite",
    tip: "A bite takes the nearest two to five letters. The numbered rings show where each length would land you.",
    map: """
      T M S E K T ~ ~ ^ G S
      E G S P U K L Y L Y A
      B I I ~ ~ S N S C K F
      T C N R A E E @ A P L
      N E N E H ~ ~ E L M P
      T G I ~ A G C L E M ~
      C A A ~ S C R O L A ~
      """,
    route: "east LAP, south ASH, west STEM",
  },
  WrittenLevel {
    name: "Packed Lunch",
    tip: "The colony is hungry. Land on the seed before you go home.",
    map: """
      B U G T E L M ~ A A R
      E E E R D L D ~ E E K
      F M R C Y E U M I A T
      H M A @ T I R G A T T
      P N I M W ~ ~ A W L B
      ~ ~ G ~ ~ ~ U I W G A
      N T ^ ~ T ~ * O E B N
      """,
    route: "west HAM, north MUD, east BONE",
  },
  WrittenLevel {
    name: "Small Mouthfuls",
    tip: "A word of two letters can line up a much longer one.",
    map: """
      G U R B N E ~ A ^ P I
      ~ E R ~ ~ N ~ N L B T
      ~ N ~ E C E I @ B G E
      ~ W ~ A T A ~ ~ D I T
      T R N S * W ~ C A T N
      O L R R O I M A O ~ S
      I I E O D L A N P ~ N
      H Y L D A S I R M C G
      A B I R T H F L R A S
      """,
    route: "north AN, east ANT, south TOAD, west GRUB",
  },
]
