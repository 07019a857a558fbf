test "streams run down from their spouts, turn, and add up where they meet" {
  roof = Roof("""
    -v-v
    s>.<
    s...
    ....
    """)
  expect (roof.columns, roof.rows) == (4, 3)
  expect roof.streams.map(stream => stream.panels) == [[1, 6, 10], [3, 6, 10]]
  expect roof.water == [0, 2, 1, 2, 0, 1, 3, 1, 1, 1, 3, 1]
}

test "shelter keeps off the rain, but not a stream" { expect Roof("v-\nss").water == [1, 0] }
