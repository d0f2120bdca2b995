// The numbered levels, in the order that they're played.
import ./broken_ground
import ./leaf_litter
import ./spider_hollow
import ./toad_marsh
import ./written { WrittenLevel }

// The hue colors the leaves around the clearing.
pub data Chapter { key name: Text, hue: F64, levels: List<WrittenLevel> }

pub const chapters: List<Chapter> = [
  Chapter { name: "Leaf Litter", hue: 85.0, levels: leaf_litter.levels },
  Chapter { name: "Broken Ground", hue: 30.0, levels: broken_ground.levels },
  Chapter { name: "Spider Hollow", hue: 320.0, levels: spider_hollow.levels },
  Chapter { name: "Toad Marsh", hue: 160.0, levels: toad_marsh.levels },
]

pub const levels: List<WrittenLevel> = chapters.flat_map(chapter => chapter.levels)

// Levels are numbered from 1. Returns none for a level that isn't in the campaign.
pub fn number_of(name: Str) -> Int? {
  levels.find_where(other => other.name == name).map(index => index + 1)
}

pub fn chapter_of(name: Str) -> Chapter? {
  chapters.first_where(chapter => chapter.levels.any(other => other.name == name))
}

pub fn level_after(name: Str) -> WrittenLevel? { levels.get(try number_of(name)) }
