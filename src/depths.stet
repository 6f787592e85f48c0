// Depths are in millimetres, measured down from the top of the pile's casing.

// This is about twice the depth of the deepest bored piles.
pub type Depth = Int where 0 <= it <= 300_000
