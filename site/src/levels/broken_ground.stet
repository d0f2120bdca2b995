// Levels in which the ant's own holes get in its way.
import ./written { WrittenLevel }

pub const levels: List<WrittenLevel> = [
  WrittenLevel {
    name: "Potholes",
    tip: "Every bite leaves holes. You can fly over one, but you can't land in it or bite across it.",
    map: """
      F I P O R S R P O G ~
      D I C N T N D O B E ~
      C N W O ~ ~ T R H A ~
      N S E N E P I L M A W
      G E G D T P N T H E E
      Y F ~ ~ L Y ~ ~ G E U
      O W S @ E T S U F D A
      T R F N A ~ L E T S W
      G A ^ A E ~ * B R O E
      """,
    route: "south AN, west EGG, north DIRT, east ROBE",
  },
  WrittenLevel {
    name: "Save Some for Later",
    tip: "A letter can only be bitten once. Look at what you'll need before you spend it.",
    map: """
      L I ^ T ~ E * N M I T
      D T A I ~ P T E C I I
      N O U D I N @ T K I S
      E H N L S Y ~ ~ A W P
      E B E I ~ ~ R ~ P G T
      E ~ ~ E P T N W P E E
      S T N R A H E A ~ ~ R
      E R A O N E V L D C M
      ~ ~ K T G S I P E A P
      """,
    route: "east KIT, north IT, west BEE, south VINE, east MINT",
  },
  WrittenLevel {
    name: "Two for the Larder",
    tip: "Flying over a seed won't do. You have to land on each one.",
    map: """
      ~ O R S L ~ ~ ~ B M W
      ~ E ^ J ~ ~ E D E S E
      C E F G N A ~ E C H L
      T R T O A D ~ C C L E
      C O N @ D T ~ I O A I
      N E D * U ~ * I D E G
      ~ N N ~ ~ ~ D E Y I L
      ~ I O K T O L C ~ A A
      K O F N N T O O ~ ~ R
      T C A O E D U N ~ E W
      """,
    route: "north JOG, south ON, west END, south LOUD, east SEED",
  },
  WrittenLevel {
    name: "The Long Way Round",
    tip: "An ant on the edge stays on the edge, since there's nothing beyond it to bite.",
    map: """
      F A C B A ~ T R A M K P
      Y R S M L ~ P A G N I D
      N O N C ~ A C W K T I I
      C T C C ~ L U J T R T R
      R P E R S S I @ O B L D
      H S ~ ~ ~ ~ E L Z H E A
      R I ~ L P E ~ ~ ~ W O C
      D Y A * ~ R * R O O L C
      S E S N ~ E G ~ ~ E E B
      I ^ C E A R O G C N R I
      """,
    route: "north JAW, east COOL, west DAY, south GO, east HAZEL, north PORT",
  },
  WrittenLevel {
    name: "Crossed Tracks",
    tip: "Try working backward from the nest. Which word could throw you there?",
    map: """
      I B A K W A E C U Y T T E
      A M P C E L N ~ E F H D M
      A W N L R E S ~ C B E P ~
      H S R L A M A E L A K G ~
      U A S R I T W ~ @ G F I S
      H R F U R A P ~ H ~ E R T
      E B E D ~ ~ * C E ~ E ~ ~
      O E A ~ ~ ~ O P ~ ~ C ~ S
      C E E L R I A N B C I L T
      R E I U N S ~ ~ T S P R P
      A ^ L P ~ ~ * N T I A S T
      """,
    route: "east FIG, north MEAL, east AN, south UP, west BEE, north WASP, east STAIN",
  },
]
