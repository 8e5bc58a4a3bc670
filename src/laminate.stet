// How a sandwich of bonded layers bends, by Euler-Bernoulli beam theory: a cross-section stays
// plane, so the strain varies linearly from the bottom face to the top.
//
// Lengths are in mm and forces in mN. A positive curvature or deflection is upward.

pub data Layer {
  thickness: F64,
  modulus: F64,            // in mN/mm²
  free_strain: F64 = 0.0,  // how far the layer would stretch if it weren't bonded to the others
}

// A cantilever, clamped at one end. Its layers are listed from the bottom up.
pub type Beam {
  layers: [Layer],
  neutral_axis: F64,            // its height above the bottom face
  stretch: F64,                 // the strain at the neutral axis
  pub readonly rigidity: F64,   // EI, in mN·mm²
  pub readonly curvature: F64,  // with no load, in 1/mm
}

// A downward force, at a distance from the clamp.
pub data Load { force: F64, at: F64 }

// It's inline for the same reason as `solve` in bender.stet.
pub inline fn Beam.new(layers: [Layer], width: F64) -> Beam {
  var axial = 0.0, first_moment = 0.0, pull = 0.0, bottom = 0.0
  for layer in layers {
    weight = layer.modulus * layer.thickness
    axial += weight
    first_moment += weight * (bottom + layer.thickness / 2.0)
    pull += weight * layer.free_strain
    bottom += layer.thickness
  }

  // About the neutral axis, stretching and bending are independent of each other.
  neutral_axis = first_moment / axial
  var bending = 0.0, moment = 0.0, face = -neutral_axis
  for layer in layers {
    weight = layer.modulus * layer.thickness
    arm = face + layer.thickness / 2.0
    bending += weight * (arm * arm + layer.thickness * layer.thickness / 12.0)
    moment -= weight * layer.free_strain * arm
    face += layer.thickness
  }

  Beam {
    layers,
    neutral_axis,
    stretch: pull / axial,
    rigidity: bending * width,
    curvature: moment / bending,
  }
}

// The force that it takes to move the point `at` by 1 mm.
pub fn Beam.stiffness(self, at: F64) -> F64 { 3.0 * @rigidity / (at * at * at) }

pub fn Beam.free_deflection(self, at: F64) -> F64 { @curvature * at * at / 2.0 }

pub fn Beam.deflection(self, at: F64, load: Load) -> F64 {
  near = min(at, load.at)
  far = max(at, load.at)
  @free_deflection(at) - load.force * near * near * (3.0 * far - near) / (6.0 * @rigidity)
}

// How far the beam's lowest point is below straight. A beam that curls up against its load can be
// lowest on the way to the load, where it turns level.
pub fn Beam.sag(self, tip: F64, load: Load) -> F64 {
  curling_moment = @curvature * @rigidity
  if curling_moment >= load.force * load.at { return 0.0 }
  level_at = 2.0 * (load.at - curling_moment / load.force)
  -@deflection(if level_at < load.at { level_at } else { tip }, load)
}

// Strain is linear through a layer and along the beam, so it peaks at one of four sites: on either
// face, at the clamp or under the load.
pub const site_count = 4

// A layer's strain at each site, with tension positive. It leaves out the layer's free strain,
// which carries no stress.
pub fn Beam.strains(self, index: Size, load: Load) -> [F64; site_count] {
  layer = @layers[index]
  bottom = @layers[..index].sum(below => below.thickness) - @neutral_axis
  top = bottom + layer.thickness
  at_clamp = @curvature - load.force * load.at / @rigidity
  [
    @stretch - at_clamp * bottom - layer.free_strain,
    @stretch - at_clamp * top - layer.free_strain,
    @stretch - @curvature * bottom - layer.free_strain,
    @stretch - @curvature * top - layer.free_strain,
  ]
}

// The largest strain anywhere in one layer, in tension or compression.
pub fn Beam.peak_strain(self, index: Size, load: Load) -> F64 {
  var peak = 0.0
  for strain in @strains(index, load) { peak = max(peak, strain.abs()) }
  peak
}
