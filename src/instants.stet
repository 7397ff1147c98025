// Helps to go through lists that are in time order, one instant at a time.

pub fn earlier(a: Moment?, b: Moment?) -> Moment? {
  if a is some(one) and b is some(other) { min(one, other) } else { a else b }
}

// The first position from `start` on whose item doesn't pass the test.
pub fn end_of_run<T>(items: [T], start: Size, passes: pure fn(T) -> Bool) -> Size {
  proved require start <= items.size
  claim start <= result <= items.size and every index in start..result { passes(items[index]) }
  claim result == items.size or not passes(items[result])

  var end = start
  while end < items.size and passes(items[end]) { end += 1 }
  end
}
