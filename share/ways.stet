// The ways to deal that a host picks from. Trading fills more boxes, but costs variety.

pub table Way | label: Str {
  rounds_only | "Rounds only"
  varied      | "Varied boxes"
  fullest     | "Fullest boxes"
}
