import ./line { east, line, south, west }

fn ellipse_from(lines: [Line]) -> Ellipse { fix_from(lines, 150)?.ellipse else panic("no fix") }

test "the served ellipse grows as lines disagree, even beside a station" {
  farm = line("farm", -0.005, 0.0, 0)
  ellipses = [0, 25, 50, 100].map(by => ellipse_from([east(2700 + by), farm, west(900 + by)]))
  for at in 1..ellipses.size {
    expect ellipses[at].major > ellipses[at - 1].major
      and ellipses[at].minor > ellipses[at - 1].minor
  }
}

test "rough lines that might as well be parallel give an ellipse of 10,000 km or so" {
  lines = [west(900), south(700)].map(line => Line { ..line, error: 100 })
  expect ellipse_from(lines).major is 9_000_000..=14_200_000
}

test "a stray among three lines doesn't give an ellipse like that" {
  lines = [line("a", 0.0, -0.1, 200), line("b", 0.0, 0.0, 400), line("c", 0.0, 0.1, 3400)]
  expect ellipse_from(lines).major < 200_000
}
