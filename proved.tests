test "a round trip, worked by hand" {
  samples: List<i16> = [0, 1000, 1, 1001, 0, 1000, 1, 1001, 7, -7]
  options = Options { block_instants: 3, first_instant: 100 }
  seen = Observation { channels: 2, instants: 5, options, samples }
  calls: List<Call> = [:push(1), :flush, :flush, :push(0), :push(2)]
  histories = round_trip(seen, calls, Span { start: 1, end: 2 }, Span { start: 102, end: 105 })
  expect histories.map(history => history.samples) == [[1000, 1001, -7]]
  expect histories[0].stretches.map(stretch => stretch.period.start) == [101, 104]
}

test "a block is read alone, worked by hand" {
  samples: List<i16> = [0, 1000, 1, 1001, 0, 1000, 1, 1001, 7, -7]
  options = Options { block_instants: 3, first_instant: 100 }
  seen = Observation { channels: 2, instants: 5, options, samples }
  (period, histories) = read_alone(seen, [:push(1), :flush], 102)
  expect period == Span { start: 101, end: 104 }
  expect histories.map(history => history.samples) == [[1, 0, 1], [1001, 1000, 1001]]
}

test "a true spectrum, worked by hand" {
  samples: List<i16> = [0, 1000, 1, 1001, 0, 1000, 1, 1001, 7, -7]
  options = Options { block_instants: 3, first_instant: 100, slice_instants: 2 }
  seen = Observation { channels: 2, instants: 5, options, samples }
  (band, period) = (Span { start: 1, end: 2 }, Span { start: 100, end: 106 })
  (headers, found) = true_spectrum(seen, [:push(1), :flush], band, period, 1, 2)
  expect headers.map(header => header.first_instant) == [100, 101, 104]
  expect found.cells.map(each => each?.sum) == [3001, 1001, -7]
}
