import ./helpers { Workshop, is_close }
import ./laminate { Beam, Layer, Load }
import ./material { Material }
import ./tolerance { all_cases }
import ./units { Mm }

fn ends(middle: Mm, tolerance: Mm) -> [F64; 2] {
  [F64(middle - tolerance), F64(middle + tolerance)]
}

fn percent_ends(middle: F64, percent: F64) -> [F64; 2] {
  [middle * (1.0 - percent / 100.0), middle * (1.0 + percent / 100.0)]
}

// The pieces that a material can give, at the ends of its tolerances.
fn pieces(material: Material, mm: Mm) -> List<Layer> {
  moduli = percent_ends(material.modulus_gpa * 1e6, material.modulus_tolerance_percent)
  ends(mm, material.thickness_tolerance_mm)
    .flat_map(thickness => moduli.map(modulus => Layer { thickness, modulus }))
}

// Every way to pick the five layers, each by itself. It doesn't go by the table of factors, which
// could leave a tolerance out or tie two together.
fn sandwiches(job: Job, design: Design) -> List<List<Layer>> {
  ceramic = pieces(design.ceramic.material(), design.ceramic_mm)
  glue = ends(job.glue.thickness_mm, job.glue.thickness_tolerance_mm)
    .map(thickness => Layer { thickness, modulus: job.glue.modulus_gpa * 1e6 })
  var built: List<List<Layer>> = [[]]
  for choices in [ceramic, glue, pieces(design.shim, design.shim_mm), glue, ceramic] {
    built = built.flat_map(below => choices.map(layer => below + [layer]))
  }

  built
}

// Expects a survey to be as bad as these layers, however they're cut and mounted.
fn expect_mounts_covered(
  survey: RowSurvey,
  job: Job,
  reach_mm: Mm,
  layers: [Layer],
  is_raised: Bool,
) {
  for width in ends(job.cut.width_mm, job.cut.width_tolerance_mm) {
    beam = Beam(layers, width)
    for reach in ends(reach_mm, job.cut.length_tolerance_mm) {
      for rest in ends(job.pin.rest_height_mm, job.pin.rest_tolerance_mm) {
        (stiffness, height) = (beam.stiffness(reach), rest + beam.free_deflection(reach))
        flat = Load { force: max(stiffness * height, job.pin.drag_mn), at: reach }
        expect_no_worse(survey, :ceramic_strain, beam.peak_strain(0, flat) * 1e6)
        expect_no_worse(survey, :shim_strain, beam.peak_strain(2, flat) * 1e6)
        expect_no_worse(survey, :ceramic_strain, beam.peak_strain(4, flat) * 1e6)
        if is_raised {
          force = stiffness * (height - F64(job.reading.min_height_mm)) - job.pin.drag_mn
          expect_no_worse(survey, :holding_force, max(force, 0.0))
        } else {
          expect_no_worse(survey, :lowered_height, height)
        }
      }
    }
  }
}

fn expect_no_worse(survey: RowSurvey, measure: Measure, value: F64) {
  worst = survey.worst(measure.figure).value
  expect measure.meets(value, worst) or is_close(value, worst)
}

test "the cases cover every strip that's built from parts at the ends of their tolerances" (
  workshop: Workshop,
  row: Row,
) {
  job = workshop.job()
  design = workshop.design(job)
  survey = survey_cases(job, design, row, all_cases())
  for sandwich in sandwiches(job, design) {
    var layers = copy sandwich
    for d31 in percent_ends(design.ceramic.d31_pm_per_v, design.ceramic.d31_tolerance_percent) {
      for volts in percent_ends(F64(design.volts), job.supply.tolerance_percent) {
        for (driven, idle) in [(0, 4), (4, 0)] {
          layers[driven].free_strain = -d31 * 1e-9 * volts / layers[driven].thickness
          layers[idle].free_strain = 0.0
          expect_mounts_covered(survey, job, design.reach(job, row), layers, is_raised: driven == 4)
        }
      }
    }
  }
}
