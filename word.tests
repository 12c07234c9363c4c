test "a narrow label holds any position and version below the limit" {
  position = each(0, 1, 0x0abc_def1, narrow_limit - 1)
  since = each(0, 1, 0x0123_4567, narrow_limit - 1)
  label = Narrow.label(position, since)
  expect Narrow.position_in(label) == position and Narrow.since_in(label) == since
}

test "a wide label holds any position and version" (position: Size, since: Version) {
  label = Wide.label(position, since)
  expect Wide.position_in(label) == position and Wide.since_in(label) == since
}
