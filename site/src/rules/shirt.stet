// The colors that a team can wear. The style sheet has a class for each.
import json { Json }

pub table Shirt | label: Str | emoji: Str {
  red           | "Red"      | "🔴"
  blue          | "Blue"     | "🔵"
  yellow        | "Yellow"   | "🟡"
  white         | "White"    | "⚪"
  black         | "Black"    | "⚫"
  orange        | "Orange"   | "🟠"
  green         | "Green"    | "🟢"
  purple        | "Purple"   | "🟣"
}

pub Shirt is Json
