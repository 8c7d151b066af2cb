import ./banter { Turn, panels_of }

test "the figures only get pinker, and end fully pink" (turns: List<Turn>) {
  blushes = from_panels(panels_of(banter.script_of(turns))).map(snapshot => snapshot.blush)
  expect blushes.is_sorted()
  expect blushes[0] < 100 and blushes.last() == 100
}

test "a chime brings the blush on faster" {
  expect from_panels(panels_of("in: /u\nout: u")).map(snapshot => snapshot.blush) == [9, 90, 100]
}
