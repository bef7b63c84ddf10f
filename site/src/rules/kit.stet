// The standard parts, and how many of each can be borrowed.
import json { Json }

pub table Part   | label: Str        | size: Str {
  tall_frame     | "Tall frame"      | "2.0 m"
  short_frame    | "Short frame"     | "1.0 m"
  jack           | "Base jack"       | "lifts 0.6 m"
  long_brace     | "Long brace"      | "2.5 m"
  short_brace    | "Short brace"     | "1.5 m"
  long_platform  | "Long platform"   | "2.5 m"
  short_platform | "Short platform"  | "1.5 m"
  long_rail      | "Long guardrail"  | "2.5 m"
  short_rail     | "Short guardrail" | "1.5 m"
}

Part is Json

pub const tall_frame_height = 200
pub const short_frame_height = 100

// The frames are ladders, and a platform hooks onto any of their rungs.
pub const rung_spacing = 50

// A guardrail is this far above its platform, so the frames have to be as well.
pub const rail_height = 100

// How much of a step's height the jacks can make up.
pub const jack_travel = 60

// A jack's sole plate goes this far to each side of its leg.
pub const foot_margin = 10

pub const max_count = 99

pub type Count = Int where 0 <= it <= max_count

pub data Kit is Json { counts: Map<Part, Count> = Map() }

pub fn Kit.available(self, part: Part) -> Count { @counts.get(part) else 0 }

pub fn Part.counted(self, count: Int) -> Text {
  noun = @label.lower_ascii()
  count.with_noun(noun, "{noun}s")
}
