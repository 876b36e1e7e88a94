test "a side that's let down to the east is the blue one, and the top comes after it" {
  expect Pose().across(:east).down == :blue
  expect Pose().across(:east).across(:east).down == :red
  expect Pose().across(:east).across(:south).down == :yellow
}

test "four squares in a row go right round the cube" (pose: Pose, heading: Heading) {
  expect pose.across(heading).across(heading).across(heading).across(heading) == pose
}

test "the top and the bottom look along no heading" (pose: Pose) {
  expect pose.heading_of(pose.down) is none
  expect pose.heading_of(pose.down.opposite()) is none
}
