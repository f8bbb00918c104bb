test "each lane moves along a run, and then to the next run" {
  run = each(1, 2, 4, 8)
  modulus = Modulus(1_000_003)
  moves = Moves(modulus, Move { number: 2, weight: 3 }, run, Move { number: 5, weight: 7 })
  for k in 0..lanes {
    expect moves.numbers[k] == Int(2).pow(k % run) * Int(5).pow(k / run) % 1_000_003
    expect moves.weights[k] == Int(3).pow(k % run) * Int(7).pow(k / run) % 1_000_003
  }

  expect moves.next
    == Move { number: modulus.power(5, lanes / run), weight: modulus.power(7, lanes / run) }
}
