fn chosen_places(savings: [u64], excess: u64) -> List<Int> {
  candidates =
    List.filled_by(savings.size, place => Candidate { place, saving: Nat.from_u64(savings[place]) })
  costliest(candidates, Nat.from_u64(excess)).map(candidate => Int(candidate.place))
}

test "the largest savings are taken until they're enough" {
  expect chosen_places([5, 30, 10], 0) == []
  expect chosen_places([5, 30, 10], 30) == [1]
  expect chosen_places([5, 30, 10], 31) == [1, 2]
  expect chosen_places([5, 30, 10], 99) == [1, 2, 0]
  expect chosen_places([], 1) == []
}

test "of equal savings, the first is taken" { expect chosen_places([7, 7, 7], 8) == [0, 1] }
