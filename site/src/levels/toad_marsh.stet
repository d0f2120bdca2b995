// Levels with toads, and then with everything at once.
import ./written { WrittenLevel }

pub const levels: List<WrittenLevel> = [
  WrittenLevel {
    name: "Forty Winks",
    tip: "A toad's tongue reaches two squares in a line. It watches one landing and dozes through the next.",
    map: """
      E I N C S I W E ~ ~ E
      T W H C H N N M E M H
      R N G R T U A R I I E
      E D A N E O D E A P N
      E D N D ~ M W R U N I
      M E P ~ ~ A O D E C E
      E P A @ I D ~ ~ C Y O
      Y P & H ~ L ~ E T ~ ~
      K N ^ E ~ O I R M F A
      """,
    route: "south HE, west DEN, north DAWN, east FARM",
  },
  WrittenLevel {
    name: "Soggy Bottom",
    tip: "Toads watch your first, third and fifth landings.",
    map: """
      H L ^ E ~ ~ N D R E E
      R D D W ~ C A G E M U
      C E U T ~ ~ @ O G B S
      S B N R L T K N R L W
      P S A N ~ ~ * C S A H
      H Y S U ~ ~ D E L ~ C
      P N R & L S E ~ ~ ~ K
      E R R O T I S ~ E ~ ~
      G D R Y A M E I A I U
      I S E I G I P T M ~ ~
      """,
    route: "east BOG, north WE, west SAP, south SEED, east DEER",
  },
  WrittenLevel {
    name: "Light Sleepers",
    tip: "If you'd arrive while a toad is awake, find a way that's one bite longer.",
    map: """
      L D A P W G I N Z E G ~ ~
      P A A A R S A N P L S R S
      R I B O N O ~ ~ I ~ ^ & E
      N A O O D R @ ~ * ~ N T I
      S O L O K D R B ~ ~ D S N
      C L B M ~ ~ E O ~ ~ ~ M E
      ~ R T & ~ G O D * L O W E
      ~ ~ R R U E L R K E L G E
      O A D L D R A E T G D ~ ~
      M A T T L N E S R U A ~ S
      A O E L O F F K A N R ~ P
      """,
    route: "west DOOR, east IT, north ZIP, east OWL, south FERN, west ROBIN",
  },
  WrittenLevel {
    name: "Bad Neighbors",
    tip: "Toads doze. Spiders never do.",
    map: """
      O A L O K ~ S E R R H U L
      A L Y C W ~ N D M H ~ ~ ~
      F R O E H I T A O T I S L
      B N L T A E A & E B T E H
      I F A M * ~ ~ * A T N P L
      ~ ~ E I D E O ~ O ~ ~ U T
      E D A # A R ~ ~ & S R ~ ~
      A T S T I @ ~ T O L N S E
      H T M O R ^ ~ P I S N U T
      E F B N A L A G E T A A R
      O P A P B E I I D M T I I
      """,
    route: "west IT, south PIG, east PLANT, west IF, north HAWK, west MOTH, east SUN",
  },
  WrittenLevel {
    name: "The Last Snap",
    tip: "Three seeds, four predators, and everything you've learned.",
    map: """
      G ~ ~ ~ ~ S E R M E I Y S
      O M L S A O G S E N M N B
      I E V N N P # T * R S L S
      A L I R O R N A M A M L E
      G L D A * ~ ~ T * N U E T
      E A T ~ ~ N T & Y S T L U
      E L N S O E ~ ~ @ H O T M
      O H L L L K L U Y R M G S
      T I ^ ~ O R ~ I A R O S T
      M L & ~ M # ~ ~ S A D L R
      H C A A E E ~ L O T I T R
      """,
    route: "east MOTH, south MOLE, west VINE, north ME, east TUNE, west LAD, north STAR, east ROAST",
  },
]
