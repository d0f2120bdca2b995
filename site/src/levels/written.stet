import ../rules/game { Bite }
import ../rules/grid { Direction }
import ../rules/level { Level }
import ../rules/maps { read_map }

// A level as it's written down. Its route reads like "west FERN, north OAK".
pub data WrittenLevel { key name: Text, tip: Text, map: Text, route: Text }

pub fn WrittenLevel.checked(self) -> Level {
  start = read_map(@map) else panic("a level's map can't be read")
  bites = @route.split(',').list().map(read_bite)
  Level.checked(@name, @tip, start, bites) else panic("a level's route doesn't get home")
}

fn read_bite(text: Str) -> Bite {
  [direction, word] = text.words().list() else panic("a bite needs a direction and a word")
  Bite { facing: Direction.from_name(direction) else panic("there's no such direction"), word }
}
