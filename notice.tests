test "only changes are reported, and those who left come first" {
  expect between([1, 2], [2, 1]).is_empty()
  expect between([1, 2], [3, 1])
    == [Notice { speaker: 2, change: :left_floor }, Notice { speaker: 3, change: :took_floor }]
}
