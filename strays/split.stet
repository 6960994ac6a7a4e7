// A joint's fit, with its samples split into the kept ones and the strays.
import ../joints/fit { Fit }
import ../motion/input { Tolerance }
import ./subsets { only }

pub data Split { fit: Fit, is_kept: List<Bool> } where is_kept.size == fit.placements.size

// Returns the fit as if the strays weren't there.
pub fn Split.kept(self) -> Fit {
  Fit { joint: @fit.joint, placements: only(@fit.placements, @is_kept) }
}

pub spec fn explains_kept(split: Split, tolerance: Tolerance) -> Bool {
  every index, placement in split.fit.placements {
    not split.is_kept[index] or placement.residual.is_within(tolerance)
  }
}
