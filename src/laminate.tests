import ./helpers { Notch, between, is_close }

test "a plain bar bends as the textbook cantilever does" {
  layers = [Layer { thickness: 0.5, modulus: 96e6 }]
  beam = Beam(layers, 2.0)
  load = Load { force: 100.0, at: 30.0 }

  expect is_close(beam.rigidity, 2e6)                  // E b t³ / 12
  expect is_close(beam.deflection(30.0, load), -0.45)  // F L³ / 3 EI
  expect is_close(beam.deflection(15.0, load), -0.45 * 5.0 / 16.0)
  expect is_close(beam.deflection(32.0, load), -0.45 - 2.0 * 0.0225)  // straight past the load
  expect is_close(beam.stiffness(30.0), 100.0 / 0.45)
  expect is_close(beam.peak_strain(0, load), 375e-6)  // F L t / 2 EI
}

test "a bimorph has its known stroke, blocking force and strain" {
  layers = [
    Layer { thickness: 0.25, modulus: 60e6, free_strain: 2e-4 },
    Layer { thickness: 0.25, modulus: 60e6, free_strain: -2e-4 },
  ]

  beam = Beam(layers, 2.0)
  expect is_close(beam.free_deflection(30.0), 0.54)                            // 3 e L² / 4 t
  expect is_close(beam.deflection(30.0, Load { force: 75.0, at: 30.0 }), 0.0)  // 3 E b t² e / 2 L

  // At the bond, each layer stops the other from moving at all.
  expect is_close(beam.peak_strain(1, Load { force: 0.0, at: 30.0 }), 2e-4)
}

test "two unequal layers curl as Timoshenko's bimetal strip does" (ratio: Notch, stiffer: Notch) {
  m = between(0.1, 5.0, ratio)
  n = between(0.1, 5.0, stiffer)
  layers = [
    Layer { thickness: 0.2, modulus: 1e8 },
    Layer { thickness: 0.2 * m, modulus: 1e8 * n, free_strain: -3e-4 },
  ]

  square = (1.0 + m) * (1.0 + m)
  divisor = 0.2 * (1.0 + m) * (3.0 * square + (1.0 + m * n) * (m * m + 1.0 / (m * n)))
  expect is_close(Beam(layers, 2.0).curvature, 6.0 * 3e-4 * square / divisor)
}

test "layers that shrink alike neither curl nor strain" (thickness: Notch) {
  layers = [
    Layer { thickness: between(0.01, 1.0, thickness), modulus: 2e8, free_strain: -3e-4 },
    Layer { thickness: 0.2, modulus: 6e7, free_strain: -3e-4 },
  ]

  beam = Beam(layers, 2.0)
  expect is_close(beam.curvature, 0.0)
  expect is_close(beam.peak_strain(each(0, 1), Load { force: 0.0, at: 30.0 }), 0.0)
}
