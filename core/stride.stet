// How far to go in one change, where going a step at a time would take a test for each. It doubles
// until it overshoots, and from then on it halves.

pub type Stride { pub readonly length: Size, has_overshot: Bool = false }

pub fn Stride.new(length: Size) -> Stride { Stride { length } }

pub fn Stride.is_done(self) -> Bool { @length == 0 }

// `tried` is how far the last change went, which is less than the length if there was no more.
pub fn Stride.adjust(edit self, tried: Size, was_too_far: Bool) {
  if was_too_far { @has_overshot = true }
  @length = if @has_overshot { tried / 2 } else { @length * 2 }
}
