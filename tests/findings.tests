// Asks for answers and reads them, for the tests.
import hinges { Finding, FindingWithStrays, Fit, Kind, Pose, StrayLimits, identify_with_strays }
import ./helpers { on_still_base, usual }

pub fn with_limits(poses: [Pose], in_all: Int, in_a_row: Int) -> FindingWithStrays {
  identify_with_strays(on_still_base(poses), usual, StrayLimits { in_all, in_a_row })
}

pub fn fit_of(finding: Finding) -> Fit {
  :found(fit) | :too_slight(fit) | :no_joint(fit) = finding
  fit
}

// Returns the kind of joint and whether it's flagged, or none if there's no joint.
pub fn verdict(finding: Finding) -> (Kind, Bool)? {
  :found(fit) | :too_slight(fit) = finding else return none
  (fit.joint.kind(), finding is :too_slight(_))
}

pub fn summary(answer: FindingWithStrays) -> Text {
  "{answer.finding.name} {fit_of(answer.finding).joint.kind()} {answer.strays}"
}

pub fn is_at(fit: Fit, index: Int, wanted: F64, limit: F64 = 1e-9) -> Bool {
  fit.placements[index].position is :distance(amount) | :angle(amount)
    and amount.is_near(wanted, limit)
}
