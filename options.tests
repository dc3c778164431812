test "times become sizes at the sample rate" {
  plan = Plan(default_options())
  expect plan.frame_size == 480 and plan.buffer_size == 24_000
  expect full_gain.ceil_div(plan.fade_step) == 960
  expect Plan(Options { sample_rate: 22_050, frame_ms: 20 }).frame_size == 441
}

test "a lead-in is rounded down to whole frames, and there's none by default" {
  (lead_in_ms, frames) = each((5, 0), (200, 20), (209, 20), (300, 30))
  plan = Plan(Options { lead_in_ms: u32(lead_in_ms) })
  expect plan.lead_in_size == 480 * frames and plan.skips_quiet

  usual = Plan(default_options())
  expect usual.lead_in_size == 0 and not usual.skips_quiet and usual.quiet_level == 128
}

test "the ends of each range are accepted" {
  expect Plan(Options { sample_rate: 8000, frame_ms: 1 }).frame_size == 8
  expect Plan(Options { sample_rate: 192_000, frame_ms: 120 }).frame_size == 23_040
  expect Plan(Options { fade_ms: 0 }).fade_step == full_gain
  expect Plan(Options { fade_ms: u32.max_value() }).fade_step == 1
  expect Plan(Options { allowance_ms: 0, buffer_ms: 20 }) succeeds
  expect Plan(Options { lead_in_ms: 300, buffer_ms: 60, quiet_level: each(0, 32_767) }) succeeds
}

test "a bad option is refused by name" {
  expect Plan(Options { sample_rate: each(0, 7999, 192_001) }) fails :sample_rate
  expect Plan(Options { frame_ms: each(0, 121) }) fails :frame_ms
  expect Plan(Options { sample_rate: 22_050, frame_ms: 10 }) fails :frame_ms
  expect Plan(Options { max_speakers: 0 }) fails :max_speakers
  expect Plan(Options { buffer_ms: 59 }) fails :buffer_ms
  expect Plan(Options { allowance_ms: u32.max_value() }) fails :buffer_ms
  expect Plan(Options { lead_in_ms: 301 }) fails :lead_in_ms
  expect Plan(Options { lead_in_ms: each(0, 200), quiet_level: 32_768 }) fails :quiet_level
  expect BadOption.all.all(option => option.message().starts_with(option.name))
}
