fn candidates_for(failures: [Int]) -> List<(Int, Int)> {
  lives = failures.map(hours => Life { hours, condition: :failed })
  candidates(sweep(lives, Scale(7_000))).map(trial => (Int(trial.interval), trial.result.prevented))
}

test "a candidate stops short of the failure that it has to prevent" {
  expect candidates_for([5_200, 2_950, 4_100, 4_000]) == [(2_900, 4), (3_900, 3), (4_000, 2)]
}

test "a candidate is offered once, and only if it prevents something" {
  expect candidates_for([3_000]) == [(2_900, 1)]
  expect candidates_for([0, 40, 3_000, 3_000]) == [(2_900, 2)]
  expect candidates_for([0]).is_empty() and candidates_for([]).is_empty()
}

test "the sweep stops at the longest interval that there is" {
  expect sweep([], Scale(max_hours)).last()?.interval == max_hours
}
