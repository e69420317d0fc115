// Why joining the points' notices, and a stable sort of them all, leave each point's as they were.
part of machine

spec fn is_in_time_order_by_point(notices: [Notice]) -> Bool {
  every later in 0..notices.size {
    every at in 0..later {
      notices[at].point != notices[later].point or notices[at].time <= notices[later].time
    }
  }
}

proof fn adding_a_point(point: Str, own: [Notice], others: [Notice]) {
  require every notice in own { notice.point == point }
  require every notice in others { notice.point != point }
  claim every name: Text {
    notices_of(name, others + own) == if name == point { own } else { notices_of(name, others) }
  }

  prove every name: Text {
    notices_of(name, own) == if name == point { own } else { [] }
  }

  prove notices_of(point, others) == []
}

proof fn sort_keeps_each_point(sorted: [Notice], original: [Notice]) {
  require is_in_time_order_by_point(original)
  require sorted.sorted((a, b) => is_mailed_before(a, b))
  require keeps_ties(sorted, original, (a, b) => is_mailed_before(a, b))
  claim every point: Text { notices_of(point, sorted) == notices_of(point, original) }

  prove any sources: List<Int> { is_stable_order(sorted, original, sources) }
  prove every sources: List<Int> {
    every point: Text {
      if is_stable_order(sorted, original, sources) {
        notices_of(point, sorted) == notices_of(point, original)
      }
    }
  } by {
    sources_keep_point(point, sorted, original, sources)
  }
}

// `sources` has the index that each notice came from, and those that tie haven't changed places.
spec fn is_stable_order(sorted: [Notice], original: [Notice], sources: [Int]) -> Bool {
  is_gathered(sorted, original, sources) and every later in 0..sorted.size {
    every at in 0..later {
      sources[at] < sources[later]
        or is_mailed_before(sorted[at], sorted[later])
        or is_mailed_before(sorted[later], sorted[at])
    }
  }
}

// The point's notices come from the same indexes in both lists, and those ascend in both.
proof fn sources_keep_point(point: Str, sorted: [Notice], original: [Notice], sources: [Int]) {
  require is_in_time_order_by_point(original) and is_stable_order(sorted, original, sources)
  require sorted.sorted((a, b) => is_mailed_before(a, b))
  claim notices_of(point, sorted) == notices_of(point, original)

  indexes = range_list(0, original.size)
  prove ascends_for(point, original, sources)
  filter_by_indexes(point, sorted, original, sources)
  filter_by_indexes(point, original, original, indexes)
  prove every at in indexes { sources.count_of(at) == 1 and sources.has(at) }
  filter_is(sources, at => original.get(at)?.point == point)
  filter_is(indexes, at => original.get(at)?.point == point)
  same_members_sorted(
    indexes_of(point, original, sources),
    indexes_of(point, original, indexes),
    (a, b) => a < b,
  )
}

spec fn indexes_of(point: Str, original: [Notice], sources: [Int]) -> [Int] {
  sources.filter(at => original.get(at)?.point == point)
}

spec fn ascends_for(point: Str, original: [Notice], sources: [Int]) -> Bool {
  every later in 0..sources.size {
    every at in 0..later {
      if original.get(sources[at])?.point == point
          and original.get(sources[later])?.point == point {
        sources[at] < sources[later]
      }
    }
  }
}

proof fn filter_by_indexes(point: Str, notices: [Notice], original: [Notice], sources: [Int]) {
  require notices.size == sources.size and ascends_for(point, original, sources)
  require every at in 0..notices.size { original.get(sources[at]) == notices[at] }

  spec indexes = indexes_of(point, original, sources)
  spec own = notices_of(point, notices)
  claim own.size == indexes.size
    and every at in 0..own.size { original.get(indexes[at]) == own[at] }
  claim indexes.strictly_sorted((a, b) => a < b)

  if notices.size > 0 {
    filter_by_indexes(point, notices[..notices.size - 1], original, sources[..sources.size - 1])
  }
}
