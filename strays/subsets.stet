// Picks out some of the samples.

// Returns the items that are marked.
pub fn only<T: Owned + Copy>(items: [T], is_marked: [Bool]) -> List<T> {
  require items.size == is_marked.size

  marked(is_marked).map(index => items[index])
}

// Returns the indexes that are marked, in order.
pub fn marked(is_marked: [Bool]) -> List<Int> {
  var indexes = List<Int>()
  for index, is_one in is_marked {
    if is_one { indexes.push(index) }
  }

  indexes
}

// Returns the other indexes, in order.
pub fn unmarked(is_marked: [Bool]) -> List<Int> {
  claim result.size == is_marked.count(is_one => not is_one)
  claim every index in result { 0 <= index < is_marked.size and not is_marked[index] }
  claim every index, is_one in is_marked { is_one or result.has(index) }
  claim every rank in 1..result.size { result[rank - 1] < result[rank] }

  var indexes = List<Int>()
  for index, is_one in is_marked {
    if not is_one { indexes.push(index) }
  }

  indexes
}

// Returns at most `count` of the items, in order, from the first to about the last. They're
// unevenly spaced, so that they don't keep step with a motion or a glitch that repeats.
pub fn thinned<T: Owned + Copy>(items: [T], count: Size) -> List<T> {
  if items.size <= count { return copy items }
  List.filled_by(count, rank => {
    (from, to) = (rank * items.size / count, (rank + 1) * items.size / count)
    items[from + rank * rank * 7919 % (to - from)]
  })
}
