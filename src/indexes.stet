// Indexes into a booking's lists, which a remark gives by numbers that count from 1.

pub fn index_of(number: Int, count: Size) -> Size? {
  if 1 <= number <= count { number - 1 } else { none }
}

pub fn distinct(take indexes: List<Size>) -> List<Size> {
  claim is_increasing(result)
    and every index: Size { result.has(index) == (old indexes).has(index) }

  indexes.sort()
  indexes.dedup()
  indexes
}

pub spec fn is_increasing(indexes: [Size]) -> Bool {
  every later in 0..indexes.size {
    every earlier in 0..later { indexes[earlier] < indexes[later] }
  }
}

pub proof fn increasing_lists_agree(first: [Size], second: [Size]) {
  require is_increasing(first), is_increasing(second)
  claim first == second or any index: Size { first.has(index) != second.has(index) }

  if every index: Size { first.has(index) == second.has(index) } {
    same_members_sorted(first, second, (a, b) => a < b)
  }
}
