// A lens's near or far limit. Only this module can make one, so its two forms always go together.

pub type Limit {
  pub readonly rounded: F32,  // what the pipeline uses
  pub readonly written: F64,  // what a trace's "depth with no rounding" uses
}

// This is for a scene's limits, whose numbers are all read as F64s first.
pub fn Limit.new(written: F64) -> Limit { Limit { rounded: F32(written), written } }

// A limit is always printed as the pipeline has it.
pub Limit is Shown {
  fn text(self) -> Text { "{@rounded}" }
}

// This is for --near. Each form is read from the text, since rounding twice can give another F32.
pub Limit is FromText {
  is_number = true
  misfit = "has to be a number, such as 0.5 or 1e-8"

  fn read(text: Str) -> Limit? {
    Limit { rounded: try text.to_f32(), written: try text.to_float() }
  }
}
