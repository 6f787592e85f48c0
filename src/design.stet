// What the designer specifies for a pile.
import json { Json }
import ./depths { Depth }

// The name of a pier or a pile, as on the drawings. It's used in paths.
pub type Name = Text
  where 1 <= it.size <= 40
      and it.bytes.all(c => c is 'A'..='Z' | 'a'..='z' | '0'..='9' | '-' | '_'),
    "must be 1 to 40 letters, digits, hyphens or underscores"

pub type Diameter = Int where 100 <= it <= 10_000
pub type Minutes = Int where 1 <= it <= 10_080
pub type Burial = Int where 1 <= it <= 20_000

// The most by which the difference between two measured levels may be off.
pub type Tolerance = Int where 0 <= it <= 500

pub data Design is Json {
  diameter_mm: Diameter,
  cutoff_mm: Depth,  // the top of the finished pile
  toe_mm: Depth,     // its bottom
  cleaning_valid_minutes: Minutes = 240,
  min_burial_mm: Burial = 2_000,    // how far the pipe's tip has to be below the concrete's surface
  max_pause_minutes: Minutes = 60,  // between one truck and the next
  level_tolerance_mm: Tolerance = 0,
} where cutoff_mm < toe_mm, "the toe has to be below the cutoff"

pub data Plan is Json { name: Name, design: Design }
pub type Plans = List<Plan> where it.size >= 1, "needs at least one pile"
