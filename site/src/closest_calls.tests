fn with_share(option: Size, change: i128, size: i128) -> Note {
  Note { option, at: 0, amount: 0, fate: :wins_alone, change, size }
}

expect closest([]) is none
expect closest([with_share(0, 1, 5), with_share(1, 100, 501)])?.option == some(1)
expect closest([with_share(0, 1, 5), with_share(1, 100, 500)])?.option == some(0)
expect closest([with_share(0, 1, 500), with_share(1, 0, 0), with_share(2, 0, 5)])?.option == some(1)

test "shares of the largest sizes are compared exactly" {
  most = i128(Int.max_value())
  expect closest([with_share(0, 2 * most + 1, most + 1), with_share(1, 2 * most, most + 1)])?.option
    == some(1)
}
