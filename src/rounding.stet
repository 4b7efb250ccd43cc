// Fits the plan to a controller that takes fewer decimals.
//
// Only the table's rows are rounded. Each plan starts from the last one's exact angles, and reports
// are judged against those, so rounding can't build up.
import ./angle { Decimals, round }
import ./dish { Pose }

pub fn rounded(pose: Pose, decimals: Decimals) -> Pose {
  Pose { rotation: round(pose.rotation, decimals), elevation: round(pose.elevation, decimals) }
}
