// How the town judges a finished roof.
import json { Json }
import ./catalog { Request }
import ./job { Job }

// These run from worst to best.
pub table Verdict | stars: Int | title: Str {
  muddled         | 0          | "A puzzling roof"
  fair            | 1          | "A fair likeness"
  fine            | 2          | "A fine likeness"
  perfect         | 3          | "A perfect likeness"
  masterly        | 3          | "A master's roof"
}

Verdict is Json

// Mistakes are set against the panels that needed work, so leaving the roof alone earns nothing.
pub fn judge(wrong: Size, needed: Size, had_hints: Bool, had_extra_lap: Bool) -> Verdict {
  claim (result.stars == 3) == (wrong == 0)
  claim (result == :masterly) == (wrong == 0 and not had_hints and not had_extra_lap)
  claim if wrong >= needed > 0 { result.stars == 0 }
  claim (result.stars >= 2) == (6 * wrong <= needed)
  claim (result.stars >= 1) == (2 * wrong <= needed)

  if wrong == 0 {
    return if had_hints or had_extra_lap { :perfect } else { :masterly }
  }

  if wrong <= needed / 6 { :fine } else if wrong <= needed / 2 { :fair } else { :muddled }
}

pub proof fn doing_nothing_earns_no_stars(
  request: Request,
  job: Job,
  had_hints: Bool,
  had_extra_lap: Bool,
) {
  require job.commission.design == request.commission.design and job.sheets_used() == 0
  claim judge(
    job.panels_off_course(),
    job.commission.sheets_needed(),
    had_hints,
    had_extra_lap,
  ).stars == 0

  prove every at, panel in job.panels {
    panel.is_on_course() == (job.commission.design[at] == :green)
  }
}

expect [1, 5, 6, 17, 18].map(wrong => judge(wrong, 34, true, false).stars) == [2, 2, 1, 1, 0]

expect [0, 5, 17, 18].map(wrong => judge(wrong, 34, false, true))
  == [:perfect, :fine, :fair, :muddled]
