test "a fade moves with each sample, and stops at its end" {
  rising = Fade { start: 0, step: full_gain / 4 }
  expect rising.apply([100, 100, -100, 100, 100], 5) == [25, 50, -75, 100, 100]

  falling = Fade { start: full_gain, step: -full_gain / 4 }
  expect falling.apply([100, 100, -100, 100, 100], 5) == [75, 50, -25, 0, 0]
}

test "each listener hears all the voices but their own" {
  voices = [Voice { speaker: 1, samples: [1, 2] }, Voice { speaker: 2, samples: [10, 20] }]
  expect mix(voices, [3, 2, 1], 2) == [
    Mix { listener: 3, samples: [11, 22] },
    Mix { listener: 2, samples: [1, 2] },
    Mix { listener: 1, samples: [10, 20] },
  ]
}

test "with no voices, a listener gets a whole frame of silence" {
  expect mix([], [7], 3) == [Mix { listener: 7, samples: [0, 0, 0] }]
}

test "a loud sum is clipped, and doesn't wrap" {
  voices = [1, 2].map(n => Voice { speaker: u64(n), samples: [30_000, -30_000] })
  expect mix(voices, [3], 2)[0].samples == [32_767, -32_768]
}

test "a listener's own voice makes no difference, however loud" (own: i16, a: i16, b: i16) {
  others: List<Voice> = [Voice { speaker: 2, samples: [a] }, Voice { speaker: 3, samples: [b] }]
  expect mix(others + [Voice { speaker: 1, samples: [own] }], [1], 1) == mix(others, [1], 1)
}
