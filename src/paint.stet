// How a joint, and the bone that leads to it, are drawn.

pub data Paint { color: Text, is_dashed: Bool = false, is_hollow: Bool = false }

pub const ink = "#26303c"
pub const gray = "#868d97"
pub const paper = "#fbfaf6"

pub fn Paint.fill(self) -> Str {
  if @is_hollow { paper } else { @color }
}

// SVG's dash pattern, for a bone whose joints have this radius.
pub fn Paint.dashes(self, radius: F64) -> Text {
  if @is_dashed { "{pixels(radius * 0.9)} {pixels(radius * 1.5)}" } else { "none" }
}

pub fn pixels(length: F64) -> Text { length.to_fixed(2).without_trailing_zeros() }

const first_colors: List<Text> = [
  "#34557f", "#d9480f", "#1c7ed6", "#7048c8", "#2b9348", "#d6336c", "#0b9a9a", "#b8860b",
]

// The first few are picked by hand, and go to the largest parts. The rest step around the color
// wheel by the golden angle, so that neighbors differ.
pub fn color(index: Size) -> Text {
  if first_colors.get(index) is some(chosen) { return chosen }

  hue = F64(index % 100_000) * 137.508 % 360.0
  "hsl({hue.to_fixed(1)},68%,{[38, 50, 44][index % 3]}%)"
}

test "no two of a large rig's chains have the same color" {
  expect Set.of(List.filled_by(1000, index => color(index))).size == 1000
}
