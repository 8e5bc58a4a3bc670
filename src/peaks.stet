// Surveys a row between its tolerance cases too, by choosing what to climb for and where to start.
import ./bender { Behavior, gauges, solve }
import ./climb { highest_peak, only_peak }
import ./design { Design, Row }
import ./figure { Figure }
import ./job { Job }
import ./survey { RowSurvey, is_sound_at, survey_cases, travel_at }
import ./tolerance { Point, Tolerances, all_cases, case_count, nominal }

fn solve_at(job: Job, tolerances: Tolerances, point: Point) -> Behavior {
  solve(job, tolerances.specimen_at(point))
}

// The worst points that can be found between a survey's cases.
fn peaks(job: Job, design: Design, row: Row, survey: RowSurvey) -> List<Point> {
  tolerances = Tolerances(job, design, row)
  free = tolerances.free_factors()

  // A strip can be strained most where it's weakest, so each worst case is a hint for the others.
  var hints = survey.deciding_cases().map(case => Point { case })

  // The gauge that reads highest hides the others' slopes from a climb, so each is climbed alone.
  strained = gauges().map(gauge => {
    only_peak(free, point => gauge.reading(job, tolerances.specimen_at(point)))
  })

  for strain in [Figure.ceramic_strain, :shim_strain] {
    worst = strained.max_by(point => strain.value(solve_at(job, tolerances, point)))
    hints.push(worst else panic("there's always a gauge"))
  }

  Figure.all.filter(figure => figure.can_peak).map(figure => {
    highest_peak(survey.worst(figure).point, hints, free, point => {
      figure.badness(solve_at(job, tolerances, point))
    })
  })
}

// What a row has to do for its design to pass.
pub spec fn is_sound_row(job: Job, design: Design, row: Row) -> Bool {
  is_sound_at(job, design, row, nominal)
    and every case in 0..case_count { is_sound_at(job, design, row, Point { case }) }
}

// Whether every strip that a climb ends on is sound, whichever figure it was climbed for.
pub spec fn has_sound_peaks(job: Job, design: Design, row: Row) -> Bool {
  opaque
  if all_cases() returns cases and survey_cases(job, design, row, cases) returns corners {
    if peaks(job, design, row, corners) returns points {
      every point in points { is_sound_at(job, design, row, point) }
    }
  }
}

// Tries every case, the nominal strip, and the peaks between them.
pub fn survey_throughout(job: Job, design: Design, row: Row) -> RowSurvey {
  claim if result.meets_all(job, design) { is_sound_row(job, design, row) }
  claim if result.meets_all(job, design) { has_sound_peaks(job, design, row) }
  claim if is_sound_row(job, design, row)
      and every point: Point { is_sound_at(job, design, row, point) } {
    result.meets_all(job, design)
  }

  claim every case in 0..case_count { result.covers(travel_at(job, design, row, Point { case })) }

  var survey = survey_cases(job, design, row, all_cases())
  prove survey.meets_all(job, design)
    == every case in 0..case_count { is_sound_at(job, design, row, Point { case }) }
  points = peaks(job, design, row, survey) + [nominal]
  survey.include(job, design, row, points)
  survey
}
