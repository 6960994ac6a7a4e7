// How far a series of values goes, if a value only counts when it outlasts a burst of glitches.
import math { tau }
import ./limits { StrayLimits, has_short_gaps }

// Whether `top` is the highest value that `burst + 1` successive values all reach or pass.
pub spec fn is_lasting_top(top: F64, values: [F64], burst: Int) -> Bool {
  (any start in 0..values.size { is_least_of(top, values, start, start + burst + 1) })
    and every start in 0..values.size {
      start + burst >= values.size
        or any index in start..values.size { index <= start + burst and values[index] <= top }
    }
}

spec fn is_least_of(least: F64, values: [F64], from: Int, to: Int) -> Bool {
  0 <= from < to <= values.size
    and (every index in from..to { least <= values[index] })
    and any index in from..to { values[index] <= least }
}

pub spec fn has_no_nan(values: [F64]) -> Bool {
  every value in values { not value.is_nan() }
}

pub fn lasting_top(values: [F64], burst: Int) -> F64 {
  require 0 <= burst < values.size

  claim if has_no_nan(values) { is_lasting_top(result, values, burst) }

  // Each of the lows is the least of `width` successive values, and each pass about doubles that.
  var lows = copy values, width = 1
  while width <= burst {
    invariant 1 <= width <= burst + 1 and lows.size == values.size - width + 1
    invariant if has_no_nan(values) {
      every start, low in lows { is_least_of(low, values, start, start + width) }
    }

    step = min(width, burst + 1 - width)
    lows = List.filled_by(lows.size - step, start => min(lows[start], lows[start + step]))
    width += step
  }

  lows.max() else panic("there are more values than a burst")
}

// Returns the lasting top less the lasting bottom, which is negative if the top is the lower.
pub fn lasting_range(values: [F64], burst: Int) -> F64 {
  require 0 <= burst < values.size

  lasting_top(values, burst) + lasting_top(values.map(value => -value), burst)
}

// However far glitches go, the top is never above every true value.
pub proof fn glitches_never_raise_the_top(values: [F64], is_true: [Bool], burst: Int) {
  require 0 <= burst < values.size and is_true.size == values.size
  require has_no_nan(values) and has_short_gaps(is_true, burst)

  claim any index, value in values { is_true[index] and lasting_top(values, burst) <= value }
}

// Returns the least bound for which the values that are over it could all be strays.
pub fn least_bound(values: [F64], limits: StrayLimits) -> F64 {
  max(values.sorted()[values.size - 1 - limits.in_all], lasting_top(values, limits.in_a_row))
}

// Whether some arc of a circle is too slight, and the angles that are outside it could all be
// strays. Whole turns are ignored. `is_enough` judges an arc's width.
pub fn keeps_to_slight_arc(angles: [F64], limits: StrayLimits, is_enough: fn(F64) -> Bool) -> Bool {
  // An arc that starts later has to end at least as late, which rules out most of the starts.
  var end = 0.0
  on_circle = angles.map(angle => angle.floor_mod(tau))
  for start in on_circle.sorted() {
    if is_enough(end - start) { continue }
    width = least_bound(on_circle.map(angle => (angle - start).floor_mod(tau)), limits)
    if not is_enough(width) { return true }
    end = start + width
  }

  false
}
