// Where a pin comes to rest between the strip below it, and the finger and end stop above it.
//
// A height is that of the pin's top above the reading surface, in mm. Forces are in mN.

// The skin gives like a spring, until the dot carries all of the finger's press and lifts it.
pub data Fingertip { stiffness: F64, press: F64 }

// A strip as its pin feels it. It's a spring that's relaxed when the dot is at `free_height`.
pub data Lift {
  stiffness: F64,
  free_height: F64,
  drag: F64,  // the pin's weight and friction
  stop_height: F64,
}

// The upward force that's left at the top of the pin, if the dot is held at this height.
fn Lift.force_at(self, height: F64) -> F64 { @stiffness * (@free_height - height) - @drag }

// Ranges, far wider than any braille cell's, in which rounding has a bound.
spec fn Lift.is_ordinary(self, finger: Fingertip) -> Bool {
  0.1 <= @stiffness <= 1e5
    and -100.0 <= @free_height <= 100.0
    and 0.0 <= @drag <= 1e4
    and 0.0 <= @stop_height <= 100.0
    and 0.1 <= finger.stiffness <= 1e5
    and 0.0 <= finger.press <= 1e4
}

pub fn Lift.height_under(self, finger: Fingertip) -> F64 {
  // The dot never passes its end stop.
  claim not (result > @stop_height)

  // The forces on the pin balance, to a thousandth of a mN. The end stop takes up any that's left.
  claim if @is_ordinary(finger) {
    from_skin = min(finger.stiffness * max(result, 0.0), finger.press)
    on_stop = @stiffness * (@free_height - result) - @drag - from_skin
    on_stop >= -0.001 and (result == @stop_height or on_stop <= 0.001)
  }

  untouched = @free_height - @drag / @stiffness
  indenting = untouched * @stiffness / (@stiffness + finger.stiffness)
  carrying = untouched - finger.press / @stiffness

  // The finger pushes with the lesser of its two forces, so the dot reaches the greater height.
  height = if untouched <= 0.0 { untouched } else { max(indenting, carrying) }
  min(height, @stop_height)
}

// The hardest push that the dot can take without sinking below this height. It's 0 if the dot never
// gets that high.
pub fn Lift.holding_force(self, height: F64) -> F64 {
  if height > @stop_height { 0.0 } else { max(@force_at(height), 0.0) }
}

// The load on the strip while the dot is kept from rising above this height. A pin only rests on
// its strip, so it can't pull.
pub fn Lift.load_below(self, ceiling: F64) -> F64 {
  max(@stiffness * (@free_height - ceiling), 0.0)
}
