// Depths are in millimetres, measured down from the top of the pile's casing.
import json { Json }

// This is about twice the depth of the deepest bored piles.
pub type Depth = Int where 0 <= it <= 300_000

// A range of depths that includes both its ends.
pub data Span is Json { from_mm: Depth, to_mm: Depth }
  where from_mm <= to_mm, "from_mm can't be deeper than to_mm"

pub fn Span.has(self, depth: Depth) -> Bool { @from_mm <= depth <= @to_mm }
