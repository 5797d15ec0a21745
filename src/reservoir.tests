fn kept_of(count: Int, room: Int?, seed: u64) -> List<Int> {
  var reservoir = Reservoir.new(room, seed)
  for value in 0..count { reservoir.offer([value]) }
  reservoir.into_kept().map(values => values[0])
}

test "while there's room, all are kept in order" (seed: u64) {
  expect kept_of(4, each(none, some(4), some(5)), seed) == [0, 1, 2, 3]
}

test "without room, each is as likely to be kept as any other" {
  var times = List.filled(5, 0)
  for seed in 0..5000 {
    for value in kept_of(5, 2, u64(seed)) { times[value] += 1 }
  }

  expect times.sum() == 10_000 and times.all(count => 1850 < count < 2150)
}
