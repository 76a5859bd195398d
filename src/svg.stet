// Writes SVG's own animation elements, which play without a script. The markup is plain text, since
// Html allows no data in an animation's values. Only numbers and our own words may go into it, as
// nothing is escaped.

pub type TicksPerSecond = F64 where 0.001 <= it <= 1_000_000.0, "must be from 0.001 to 1,000,000"

// The last frame stays this long before the animation starts again.
const pause_seconds = 4.0

// An attribute's value at a time, in ticks. Keys are given in order, and the first is at time 0.
pub data Key { time: Int, value: Text }

pub table Blend | calc_mode: Str {
  smooth        | "linear"
  sudden        | "discrete"
}

pub data Playback { ticks: Int, speed: TicksPerSecond }

// Rounds to two places. A huge number has none to round, and adding 0 turns -0 into 0.
pub fn number(value: F64) -> Text {
  if value.abs() > 1e15 { "{value}" } else { "{(value * 100.0).round() / 100.0 + 0.0}" }
}

// Returns the attribute as it is at the end of the run, for viewers that don't animate.
pub fn final_value(keys: [Key]) -> Str { keys[keys.size - 1].value }

pub fn Playback.animate(self, attribute: Str, keys: [Key], blend: Blend) -> Text {
  "<animate attributeName='{attribute}' {@timing(keys, blend)}/>"
}

// `kind` is translate or rotate.
pub fn Playback.transform(self, kind: Str, keys: [Key], blend: Blend, content: Str) -> Text {
  animation = "<animateTransform attributeName='transform' type='{kind}' {@timing(keys, blend)}/>"
  "<g transform='{kind}({final_value(keys)})'>{animation}{content}</g>\n"
}

// Shows the content from one time until another. What lasts to the end stays through the pause.
pub fn Playback.during(self, from: Int, to: Int, content: Str) -> Text {
  var keys = List<Key>()
  if from > 0 { keys.push(Key { time: 0, value: "hidden" }) }
  keys.push(Key { time: from, value: "visible" })
  if to < @ticks { keys.push(Key { time: to, value: "hidden" }) }
  "<g visibility='{final_value(keys)}'>{@animate("visibility", keys, :sudden)}{content}</g>\n"
}

fn Playback.timing(self, keys: [Key], blend: Blend) -> Text {
  require keys.size > 0 and keys[0].time == 0

  loop_ticks = F64(@ticks) + pause_seconds * @speed
  places = loop_ticks.log10().to_int_clamped(0, 14) + 3  // enough for a hundredth of a tick
  times = keys.map(key => (F64(key.time) / loop_ticks).to_fixed(places)).join(";")
  values = keys.map(key => key.value).join(";")
  "dur='{(loop_ticks / @speed).to_fixed(3)}s' repeatCount='indefinite' calcMode='{blend.calc_mode}' "
    + "keyTimes='{times};1' values='{values};{final_value(keys)}'"
}

// `class` names rules in the picture's style sheet.
pub fn label(x: F64, y: F64, class: Str, words: Str) -> Text {
  "<text x='{number(x)}' y='{number(y)}' class='{class}'>{words}</text>\n"
}

// A rectangle on the page.
pub data Area { x: F64, y: F64, width: F64, height: F64 }

pub fn Area.right(self) -> F64 { @x + @width }

pub fn Area.bottom(self) -> F64 { @y + @height }

// The position that's a share of the way from the left to the right.
pub fn Area.across(self, share: F64) -> F64 { @x + share * @width }

pub fn Area.middle(self) -> Text { "{number(@across(0.5))} {number(@y + @height / 2.0)}" }

pub fn Area.attributes(self) -> Text {
  "x='{number(@x)}' y='{number(@y)}' width='{number(@width)}' height='{number(@height)}'"
}
