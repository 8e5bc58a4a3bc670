// Where the eight strips go.
//
// Each column of dots has a pile of four strips, which stick out from one clamp. Each strip is a
// dot pitch longer than the one above it, so that its pin can rise in front of their tips.
import ./design { Design, Row, row_count }
import ./job { Job }
import ./units { Length, Mm }

pub type Column = left | right

// Braille numbers the six old dots first, so 7 and 8 share the last row.
pub table Dot | number: Int | column: Column | row: Row {
  one         | 1           | :left          | 0
  two         | 2           | :left          | 1
  three       | 3           | :left          | 2
  four        | 4           | :right         | 0
  five        | 5           | :right         | 1
  six         | 6           | :right         | 2
  seven       | 7           | :left          | 3
  eight       | 8           | :right         | 3
}

// More than a FreeLength, three dot pitches, an overhang and two length tolerances can add up to.
pub const max_travel: Mm = 8001

pub type Distance = Mm where 0 <= it <= max_travel

// How far a row's strips can bend each way.
pub data Travel { rise: Distance, drop: Distance }

pub data Span { from: Mm, to: Mm }

// A box, measured from the back of the clamp, the left edge of the left pile and the stack's
// ceiling.
pub data Space { along: Span, across: Span, down: Span }

pub data Strip {
  dot: Dot,
  level: Mm,     // from the ceiling down to its top face, at the clamp
  sweep: Space,  // holds the strip at its largest, however it's bent
  pin: Space,    // holds its pin, from the ceiling down
}

spec fn Span.clears(self, other: Span, gap: Mm) -> Bool {
  @to + gap <= other.from or other.to + gap <= @from
}

spec fn Space.clears(self, other: Space, gap: Mm) -> Bool {
  @along.clears(other.along, gap)
    or @across.clears(other.across, gap)
    or @down.clears(other.down, gap)
}

spec fn Space.fits_in(self, depth: Mm, width: Mm, height: Mm) -> Bool {
  0 <= @along.from < @along.to <= depth
    and 0 <= @across.from < @across.to <= width
    and 0 <= @down.from < @down.to <= height
}

pub type Stack {
  pub readonly strips: List<Strip>,
  pub readonly clearance: Length,
  pub readonly depth: Mm,
  pub readonly width: Mm,  // with the gap before the next cell's strips
  pub readonly height: Mm,
}
  // Each dot gets exactly one strip.
  claim every dot: Dot { @strips.count(strip => strip.dot == dot) == 1 }
  // Neither a strip nor its pin comes within the clearance of another strip.
  claim every i in 0..@strips.size {
    every j in 0..@strips.size {
      if i != j {
        @strips[i].sweep.clears(@strips[j].sweep, @clearance)
          and @strips[i].pin.clears(@strips[j].sweep, @clearance)
      }
    }
  }
  // No strip comes within the clearance of the ceiling or the floor.
  claim every strip in @strips {
    @clearance <= strip.sweep.down.from and strip.sweep.down.to + @clearance <= @height
  }
  // The stack's size covers every strip and pin.
  claim every strip in @strips {
    strip.sweep.fits_in(@depth, @width - @clearance, @height)
      and strip.pin.fits_in(@depth, @width - @clearance, @height)
  }

// Places a dot's strip so that it can rise as far as `top`.
fn place(job: Job, design: Design, dot: Dot, top: Mm, travel: Travel) -> Strip {
  claim result.dot == dot and result.has_room(job, design, travel)

  cut = job.cut
  pin_centre = cut.clamp_mm + cut.length_tolerance_mm + design.reach(job, dot.row)
  tip = pin_centre + cut.overhang_mm + cut.length_tolerance_mm
  side = if dot.column is :left { Mm(0) } else { pile_pitch(job) }
  across = Span { from: side, to: side + cut.width_mm + cut.width_tolerance_mm }
  bottom = top + swept_height(job, design, travel)
  Strip {
    dot,
    level: top + travel.rise,
    sweep: Space { along: Span { from: 0, to: tip }, across, down: Span { from: top, to: bottom } },
    pin: Space {
      along: Span { from: pin_centre - job.pin.radius(), to: pin_centre + job.pin.radius() },
      across,  // A job is refused unless each pin stands within its strip's width.
      down: Span { from: 0, to: bottom },
    },
  }
}

fn pile_pitch(job: Job) -> Mm {
  job.cut.width_mm + job.cut.width_tolerance_mm + job.cell.clearance_mm
}

fn swept_height(job: Job, design: Design, travel: Travel) -> Mm {
  travel.rise + design.thickness(job) + design.thickness_tolerance(job) + travel.drop
}

// What a stack's depth adds to its shortest strips' length. It ends at the longest strips' tips, or
// at their pins if those stand out further.
pub fn extra_depth(job: Job) -> Mm {
  cut = job.cut
  stagger = job.cell.dot_pitch_mm * (row_count - 1)
  past_pin = max(cut.overhang_mm + cut.length_tolerance_mm, job.pin.radius())
  cut.clamp_mm + cut.length_tolerance_mm + stagger + past_pin
}

pub fn Stack.new(job: Job, design: Design, travels: [Travel; row_count]) -> Stack {
  require design.length_mm >= job.min_length()

  claim result.clearance == job.cell.clearance_mm
  claim result.has_size_for(job, design, travels)

  // Each strip has room for its largest size and all of its travel.
  claim every strip in result.strips { strip.has_room(job, design, travels[strip.dot.row]) }
  claim every strip in result.strips { strip.has_room_for_pin(job, design) }
  claim every strip in result.strips { strip.is_under_pin(job, design) }

  gap = job.cell.clearance_mm
  second = gap + swept_height(job, design, travels[0]) + gap
  third = second + swept_height(job, design, travels[1]) + gap
  fourth = third + swept_height(job, design, travels[2]) + gap
  height = fourth + swept_height(job, design, travels[3]) + gap
  tops: [Mm; row_count] = [gap, second, third, fourth]

  strips = Dot.all.map(dot => place(job, design, dot, tops[dot.row], travels[dot.row]))
  longest = strips[Int(Dot.eight)]
  depth = max(longest.sweep.along.to, longest.pin.along.to)
  Stack { strips, clearance: gap, depth, width: pile_pitch(job) * 2, height }
}

pub spec fn Stack.has_size_for(
  self,
  job: Job,
  design: Design,
  travels: [Travel; row_count],
) -> Bool {
  @depth == design.length_mm + extra_depth(job)
    and @width == pile_pitch(job) * 2
    and @height
      == job.cell.clearance_mm * 5
        + swept_height(job, design, travels[0])
        + swept_height(job, design, travels[1])
        + swept_height(job, design, travels[2])
        + swept_height(job, design, travels[3])
}

pub spec fn Strip.has_room(self, job: Job, design: Design, travel: Travel) -> Bool {
  cut = job.cut
  longest = cut.clamp_mm
    + design.length_mm
    + job.cell.dot_pitch_mm * @dot.row
    + cut.overhang_mm
    + cut.length_tolerance_mm * 2
  thickest = (design.ceramic_mm + design.ceramic.material().thickness_tolerance_mm) * 2
    + (job.glue.thickness_mm + job.glue.thickness_tolerance_mm) * 2
    + design.shim_mm
    + design.shim.thickness_tolerance_mm
  @sweep.along.from == 0
    and @sweep.along.to == longest
    and @sweep.across.to - @sweep.across.from == cut.width_mm + cut.width_tolerance_mm
    and @sweep.down.from == @level - travel.rise
    and @sweep.down.to == @level + thickest + travel.drop
}

// A place seen from above. It's in half micrometres, so that the middle of any span is whole.
spec data Spot { along: Int, across: Int }

// Where a dot and its pin's centre are. The dots make a grid at the dot pitch, whose two columns
// lie evenly about the middle of the gap between the piles.
spec fn Dot.centre(self, job: Job, design: Design) -> Spot {
  (cut, pitch) = (job.cut, job.cell.dot_pitch_mm.units)
  first_row = (cut.clamp_mm + cut.length_tolerance_mm + design.length_mm).units
  middle = ((cut.width_mm + cut.width_tolerance_mm) * 2 + job.cell.clearance_mm).units
  Spot {
    along: 2 * (first_row + pitch * @row),
    across: if @column is :left { middle - pitch } else { middle + pitch },
  }
}

// Whether something this thick lies within the span, if its centre is in half micrometres.
spec fn Span.surrounds(self, centre: Int, thickness: Mm) -> Bool {
  2 * @from.units <= centre - thickness.units and centre + thickness.units <= 2 * @to.units
}

// The pin's space holds the whole pin, under its dot, from the ceiling to its strip at its lowest.
pub spec fn Strip.has_room_for_pin(self, job: Job, design: Design) -> Bool {
  centre = @dot.centre(job, design)
  @pin.along.surrounds(centre.along, job.pin.diameter_mm)
    and @pin.across.surrounds(centre.across, job.pin.diameter_mm)
    and @pin.down.from == 0
    and @pin.down.to >= @sweep.down.to
}

// The pin's centre is over the strip at its shortest, and all its width is over the strip at its
// narrowest. A narrow strip is set against the gap between the piles.
pub spec fn Strip.is_under_pin(self, job: Job, design: Design) -> Bool {
  centre = @dot.centre(job, design)
  (short_by, narrow_by) = (job.cut.length_tolerance_mm * 2, job.cut.width_tolerance_mm * 2)
  shortest = Span { from: @sweep.along.from + short_by, to: @sweep.along.to - short_by }
  narrowest = match @dot.column {
    :left => Span { ..@sweep.across, from: @sweep.across.from + narrow_by }
    :right => Span { ..@sweep.across, to: @sweep.across.to - narrow_by }
  }

  shortest.surrounds(centre.along, 0) and narrowest.surrounds(centre.across, job.pin.diameter_mm)
}

spec fn Space.holds(self, along: Mm, across: Mm, down: Mm) -> Bool {
  @along.from <= along <= @along.to
    and @across.from <= across <= @across.to
    and @down.from <= down <= @down.to
}

// The harm that `clears` is there to prevent, stated without it.
pub proof fn no_point_is_in_two_strips(
  stack: Stack,
  i: Size,
  j: Size,
  along: Mm,
  across: Mm,
  down: Mm,
) {
  require i < j < stack.strips.size
  claim not (stack.strips[i].sweep.holds(along, across, down)
    and stack.strips[j].sweep.holds(along, across, down))
}

// The harm that the pins' spaces are there to prevent, stated without them. Wherever a point of one
// dot's strip may be, it's further from another dot's centre than that pin's radius, or else below
// anywhere that the pin can reach.
pub proof fn no_pin_runs_through_a_strip(
  job: Job,
  design: Design,
  travels: [Travel; row_count],
  i: Size,
  j: Size,
  along: Mm,
  across: Mm,
  down: Mm,
) {
  require design.length_mm >= job.min_length(), i != j, i < 8, j < 8

  claim if Stack(job, design, travels) returns stack {
    centre = stack.strips[i].dot.centre(job, design)
    if stack.strips[j].sweep.holds(along, across, down) {
      (2 * along.units - centre.along).abs() > job.pin.diameter_mm.units
        or (2 * across.units - centre.across).abs() > job.pin.diameter_mm.units
        or down > stack.strips[i].sweep.down.to
    }
  }
}
