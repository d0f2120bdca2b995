// Levels with spiders.
import ./written { WrittenLevel }

pub const levels: List<WrittenLevel> = [
  WrittenLevel {
    name: "Mind the Web",
    tip: "A spider's web covers the eight squares around it. Fly over it, but don't land in it.",
    map: """
      U T ^ ~ ~ R S E D R E
      ~ E N A I ~ ~ P N N S
      ~ B H B N # O S S M P
      ~ C H S B R ~ ~ N T D
      M D U @ A A E H T G N
      I A G I D A D S S Y R
      E O O A D W N D O C R
      L R O M A N P S Y A O
      U E K S G T O A E O I
      """,
    route: "west MUD, south POND, east DEER",
  },
  WrittenLevel {
    name: "Silk Road",
    tip: "The letters under a web are still good to bite.",
    map: """
      A G A L R E E K T H A
      S R L O T C L A E E S
      L C I G U S V B O D A
      M N A M ~ R O N A E C
      G E G O ~ ~ A E U E E
      L ~ ~ ~ H R L R S A D
      A S ~ E O N @ O D L L
      ~ D G N C ~ ~ Y L W T
      ~ E ^ A # ~ * A G T O
      I A N D D N R M R U N
      """,
    route: "east OLD, south AN, west EGG, north VOLE, east GOAT",
  },
  WrittenLevel {
    name: "Two Weavers",
    tip: "Long words need room, both ahead of you and behind.",
    map: """
      U N O F T A W O E Y A L
      D S R B T O I O A S D ~
      I U C F I U M G N R E ~
      L D E I E N A C A D Y E
      N R I H P L L I ~ G K E
      T B U N ~ ~ T R D W N A
      ~ ~ ~ A C L O E D A W E
      D O B E M # G @ O S P A
      I N A C T ~ ~ B O # T H
      E H R U B S * E B ~ ~ ^
      """,
    route: "south BE, east DAWN, west BUT, north MAIL, west SHRUB",
  },
  WrittenLevel {
    name: "So Near",
    tip: "The nest is only a few squares away. The way there isn't.",
    map: """
      M L A O O I E E B L D T T
      O T I F I W S L # A E N D
      ~ ~ E N T R * P H A ^ O A
      ~ R R E S N N A P D E I G
      I S T W L N E @ T C A O G
      I R L R ~ N B ~ F L E R S
      U N S I ~ ~ * ~ # Y T N E
      S M L S ~ H H ~ S C G I R
      E O F F ~ ~ O E L O G A I
      N I M T A # E L U N I M O
      ~ ~ I A E S M T R T N M H
      """,
    route: "north LEAP, east GOAL, south AT, west SUN, south HOME, west RENT",
  },
  WrittenLevel {
    name: "Thread the Needle",
    tip: "Three spiders, two seeds, and very little to spare.",
    map: """
      R L F R G N R A T R C G U
      M P L E E L K # R M M A O
      O N E I P O P A D ^ R S S
      I E E D ~ ~ ~ I I R ~ E N
      U O T A E R # T @ N ~ ~ E
      U Y C S I S C B ~ ~ E N K
      W C O R * T ~ E * G E G S
      G ~ R ~ ~ W ~ A B O E A S
      O ~ G S O O # S K T E R E
      M T T F E M R D N R N A A
      I E C T M R S S A R I K K
      """,
    route: "north DIRT, east TREE, south ME, west CROW, east EGG, south WORM, west PINE",
  },
]
