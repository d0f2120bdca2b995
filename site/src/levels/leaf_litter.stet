// The first levels, which teach biting, turning and seeds.
import ../rules/level { Level }
import ./written { written_level }

pub const levels: List<Level> = [
  written_level(
    "First Snap",
    "Spell a word from the three letters ahead, then bite. The recoil throws you three squares backward.",
    """
      . . . . ~ ~ . .
      . . . . ~ ~ ~ .
      T A N @ ~ ~ ^ .
      . . . ~ ~ ~ . .
      . . . ~ ~ . . .
      """,
    "west ANT",
  ),
  written_level(
    "Round the Bend",
    "Turning is free. To fly south, face north.",
    """
      . ~ ~ . . . . . K
      . . ~ . . . . . O
      . . . . . . ~ . A
      R F N E @ ~ ~ ~ .
      . . . . . ~ ~ ~ ~
      . . . . . . . ~ ~
      . . . . . . . . ^
      """,
    "west FERN, north OAK",
  ),
  written_level(
    "Pick Your Bite",
    "A bite takes the nearest two to five letters. The numbered rings show where each length would land you.",
    """
      T M S E K T ~ ~ ^ G S
      E G S P U K L Y L Y A
      B I I ~ ~ S N S C K F
      T C N R A E E @ A P L
      N E N E H ~ ~ E L M P
      T G I ~ A G C L E M ~
      C A A ~ S C R O L A ~
      """,
    "east LAP, south ASH, west STEM",
  ),
  written_level(
    "Packed Lunch",
    "The colony is hungry. Land on the seed before you go home.",
    """
      B U G T E L M ~ A A R
      E E E R D L D ~ E E K
      F M R C Y E U M I A T
      H M A @ T I R G A T T
      P N I M W ~ ~ A W L B
      ~ ~ G ~ ~ ~ U I W G A
      N T ^ ~ T ~ * O E B N
      """,
    "west HAM, north MUD, east BONE",
  ),
  written_level(
    "Small Mouthfuls",
    "A word of two letters can line up a much longer one.",
    """
      G U R B N E ~ A ^ P I
      ~ E R ~ ~ N ~ N L B T
      ~ N ~ E C E I @ B G E
      ~ W ~ A T A ~ ~ D I T
      T R N S * W ~ C A T N
      O L R R O I M A O ~ S
      I I E O D L A N P ~ N
      H Y L D A S I R M C G
      A B I R T H F L R A S
      """,
    "north AN, east ANT, south TOAD, west GRUB",
  ),
]
