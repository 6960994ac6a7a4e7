// The caller's limits on strays. Samples are marked by a list with a Bool for each, in their order.

// The most samples that a joint may leave unexplained, in all and one after another.
pub data StrayLimits { in_all: Int, in_a_row: Int }

pub type LimitError = negative_limit | half_or_more

LimitError is Shown {
  fn text(self) -> Text {
    match self {
      :negative_limit => "a limit on strays is negative"
      :half_or_more => "the limit on strays in all must be under half of the samples"
    }
  }
}

pub spec fn are_valid_limits(limits: StrayLimits, sample_count: Int) -> Bool {
  limits.in_all >= 0 and limits.in_a_row >= 0 and 2 * limits.in_all < sample_count
}

// Returns the limits as they count.
pub fn checked_limits(limits: StrayLimits, sample_count: Size) -> StrayLimits fails LimitError {
  claim succeeds == are_valid_limits(limits, sample_count)
  claim if fails error {
    (error == :negative_limit) == (limits.in_all < 0 or limits.in_a_row < 0)
  }

  claim if succeeds {
    result.in_all == limits.in_all and result.in_a_row == min(limits.in_a_row, limits.in_all)
  }

  if limits.in_all < 0 or limits.in_a_row < 0 { fail :negative_limit }

  // The strays could otherwise be the true samples of some other joint.
  if limits.in_all >= sample_count - limits.in_all { fail :half_or_more }
  StrayLimits { ..limits, in_a_row: min(limits.in_a_row, limits.in_all) }
}

// Whether any `longest + 1` samples in a row include one that's kept.
pub spec fn has_short_gaps(is_kept: [Bool], longest: Int) -> Bool {
  every start in 0..is_kept.size {
    start + longest >= is_kept.size
      or any index in start..is_kept.size { index <= start + longest and is_kept[index] }
  }
}

pub fn stray_count(is_kept: [Bool]) -> Int { is_kept.count(kept => not kept) }

// Whether the samples that aren't kept are within both limits.
pub fn are_within(is_kept: [Bool], limits: StrayLimits) -> Bool {
  require limits.in_a_row >= 0

  claim result
    == (stray_count(is_kept) <= limits.in_all and has_short_gaps(is_kept, limits.in_a_row))

  var start = 0
  for index, kept in is_kept {
    invariant 0 <= start <= index <= start + limits.in_a_row and (start == 0 or is_kept[start - 1])
    invariant every stray in start..index { not is_kept[stray] }

    if kept { start = index + 1 } else if index - start >= limits.in_a_row { return false }
  }

  stray_count(is_kept) <= limits.in_all
}

// Returns the fewest strays that would have to be kept, for the others to be within both limits.
pub fn excess(is_kept: [Bool], limits: StrayLimits) -> Int {
  var run = 0, breaks = 0
  for kept in is_kept {
    run = if kept { 0 } else { run + 1 }
    if run > limits.in_a_row {
      breaks += 1
      run = 0
    }
  }

  max(breaks, stray_count(is_kept) - limits.in_all)
}

// Restates the limit in a row for a list of the strays' indexes.
pub proof fn runs_are_short(is_kept: [Bool], strays: [Int], longest: Int, first: Int) {
  require 0 <= longest and has_short_gaps(is_kept, longest) and strays.has(first)
  require every index in strays { 0 <= index < is_kept.size and not is_kept[index] }

  claim any index in first..=first + longest { not strays.has(index) }
}
