const plain = Margin { spreads: 5, noise: 0 }

table Position.sign(self) -> Str {
  :usual => "."
  :below => "-"
  :above => "+"
}

// One character for each level's position.
fn picture(levels: [Level], margin: Margin = plain) -> Text {
  norm = Norm.of(levels, margin)
  levels.map(level => norm.position(level).sign()).join("")
}

test "levels far from the median are odd, on either side" {
  expect picture([100, 102, 3, 98, 101, 500, 99]) == "..-..+."
}

test "the group's own spread decides what is far" {
  expect picture([100, 101, 99, 100, 130]) == "....+"
  expect picture([100, 120, 80, 110, 130]) == "....."
}

test "a level exactly at the tolerance is usual" {
  expect picture([98, 100, 100, 102, 110]) == "....."
  expect picture([98, 100, 100, 102, 111]) == "....+"
}

test "a difference within the noise isn't odd, however even the group is" {
  expect picture([7, 7, 7, 7, 10], Margin { ..plain, noise: 3 }) == "....."
  expect picture([7, 7, 7, 7, 11], Margin { ..plain, noise: 3 }) == "....+"
}

test "one wild level doesn't hide another odd one" {
  expect picture([100, 101, 99, 100, 150, 1 << 56]) == "....++"
}
