// What a survey has to find out. The less it's asked, the less it has to compute.
import ./depth { Direction, Format }

pub type Question {
  formats: u8,  // a bit for each format whose counts are wanted

  // Whether the number of visible points, and the nearest of them, are wanted.
  pub readonly wants_points: Bool,
}

pub const everything = Question { formats: 0xff, wants_points: true }
pub const nothing = Question { formats: 0, wants_points: false }
pub const all_counts = Question { formats: 0xff, wants_points: false }

inline fn bit(format: Format) -> u8 { u8(1) << Int(format) }

pub fn counts_in(format: Format) -> Question {
  Question { formats: bit(format), wants_points: false }
}

pub inline fn Question.wants(self, format: Format) -> Bool { (@formats & bit(format)) != 0 }

pub inline fn Question.wants_counts(self) -> Bool { @formats != 0 }

pub inline fn Question.is_answered(self) -> Bool {
  claim every format: Format { not (result and @wants(format)) }

  not @wants_counts() and not @wants_points
}

pub inline fn Question.without(self, format: Format) -> Question {
  claim every other: Format { result.wants(other) == (@wants(other) and other != format) }

  Question { ..self, formats: @formats & ~bit(format) }
}

pub inline fn Question.without_points(self) -> Question { Question { ..self, wants_points: false } }

// Whether any wanted format has this direction. The standard ones come first in Format.
pub inline fn Question.needs(self, direction: Direction) -> Bool {
  (@formats & if direction is :standard { 0x0f } else { 0xf0 }) != 0
}

test "a direction is needed just when one of its formats is wanted" (asked: Question) {
  direction = each(Direction.all)
  expect asked.needs(direction)
    == Format.all.any(format => format.direction == direction and asked.wants(format))
}
