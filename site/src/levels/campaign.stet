// The numbered levels, in the order that they're played.
import ../rules/level { Level }
import ./broken_ground
import ./leaf_litter
import ./spider_hollow
import ./toad_marsh

// The hue colors the leaves around the clearing.
pub data Chapter { key name: Text, hue: F64, levels: List<Level> }

pub const chapters: List<Chapter> = [
  Chapter { name: "Leaf Litter", hue: 85.0, levels: leaf_litter.levels },
  Chapter { name: "Broken Ground", hue: 30.0, levels: broken_ground.levels },
  Chapter { name: "Spider Hollow", hue: 320.0, levels: spider_hollow.levels },
  Chapter { name: "Toad Marsh", hue: 160.0, levels: toad_marsh.levels },
]

pub const levels: List<Level> = chapters.flat_map(chapter => chapter.levels)
