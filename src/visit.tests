fn times_of(seconds: [Int?]) -> SearchTimes? {
  search_times(seconds.map(search_seconds => Visit { search_seconds }))
}

test "search times leave out the searches that haven't ended" {
  expect times_of([none]) is none
  expect times_of([none, 7]) == SearchTimes { median: 7, percentile_90: 7, longest: 7 }
  expect times_of([10, 9, 8, 7, 6, none, 5, 4, 3, 2, 1])
    == SearchTimes { median: 5, percentile_90: 9, longest: 10 }
  expect times_of([3, 1, 2]) == SearchTimes { median: 2, percentile_90: 3, longest: 3 }
}

test "the median and the 90th percentile are the least times that cover their share" {
  count = each(1..=200)
  times = times_of(List<Int?>.filled_by(count, index => count - index)) else panic("searches ended")
  expect 2 * (times.median - 1) < count <= 2 * times.median
  expect 10 * (times.percentile_90 - 1) < 9 * count <= 10 * times.percentile_90
}
