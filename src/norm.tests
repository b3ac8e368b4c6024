const plain = Margin { spreads: 5, noise: 0 }

table Position.sign(self) -> Str {
  :usual     => "."
  :low_camp  => "L"
  :high_camp => "H"
  :below     => "-"
  :between   => "?"
  :above     => "+"
}

// One character for each level's position.
fn picture(levels: [Level], margin: Margin = plain) -> Text {
  norm = Norm.of(levels, margin)
  levels.map(level => norm.position(level).sign()).join("")
}

test "levels far from the median are odd, on either side" {
  expect picture([100, 102, 3, 98, 101, 500, 99]) == "..-..+."
}

test "the group's own spread decides what is far" {
  expect picture([100, 101, 99, 100, 130]) == "....+"
  expect picture([100, 120, 80, 110, 130]) == "....."
}

test "a level exactly at the tolerance is usual" {
  expect picture([98, 100, 100, 102, 110]) == "....."
  expect picture([98, 100, 100, 102, 111]) == "....+"
}

test "a difference within the noise isn't odd, however even the group is" {
  expect picture([7, 7, 7, 7, 10], Margin { ..plain, noise: 3 }) == "....."
  expect picture([7, 7, 7, 7, 11], Margin { ..plain, noise: 3 }) == "....+"
}

test "one wild level doesn't hide another odd one" {
  expect picture([100, 101, 99, 100, 150, 1 << 56]) == "....++"
}

test "two camps aren't outliers, whether or not they're the same size" {
  expect picture([10, 90, 11, 91, 12, 92]) == "LHLHLH"
  expect picture([10, 11, 12, 10, 11, 12, 10, 11, 12, 90, 91, 92]) == "LLLLLLLLLHHH"
  expect Norm.of([10, 90, 11, 91, 12, 92], plain).center == :two(11, 91)
}

test "two workers, or less than a quarter of the group, are outliers and not a camp" {
  expect picture([10, 11, 12, 10, 90, 91]) == "....++"
  expect picture([10, 11, 12, 10, 11, 12, 10, 11, 12, 10, 90, 91, 92]) == "..........+++"
}

test "a worker that fits neither camp is odd" {
  expect picture([20, 21, 22, 90, 91, 92, 50]) == "LLLHHH?"
  expect picture([20, 21, 22, 90, 91, 92, 0, 400]) == "LLLHHH-+"
}

test "a healthy worker at the edge doesn't make a camp with two outliers" {
  expect picture([10, 10, 11, 11, 12, 16, 90, 90]) == "......++"
}

test "three stuck workers of six are a camp, even if two of the others happen to be very close" {
  expect picture([0, 0, 0, 500, 520, 560]) == "LLLHHH"
  expect picture([0, 0, 0, 500, 505, 560]) == "LLLHHH"
}

test "a camp of three only takes in a stray if the other camp is over five times as far" {
  expect picture([0, 0, 0, 501, 501, 601]) == "LLLHHH"
  expect picture([0, 0, 0, 500, 500, 600]) == "......"
  expect picture([0, 100, 100, 601, 601, 601]) == "LLLHHH"
  expect picture([0, 0, 0, 0, 501, 501, 601]) == "....+++"
}

test "a busy camp isn't held to the evenness of an idle one" {
  expect picture([0, 0, 0, 0, 0, 0, 480, 500, 530]) == "LLLLLLHHH"
}

test "an even slope isn't two camps, and nor is a step within the noise" {
  expect picture([10, 20, 30, 40, 50, 60, 70, 80]) == "........"
  expect picture([7, 7, 7, 9, 9, 9], Margin { ..plain, noise: 2 }) == "......"
}

test "multiplying every level moves nobody, noise aside" (first: u8, rest: List<u8>, times: u16) {
  levels = ([first] + rest).map(level => Level(level))
  expect picture(levels.map(level => Level(level * (Int(times) + 1)))) == picture(levels)
}

test "a worker far from all the others is odd, however they lie" (others: [u8; 4], more: List<u8>) {
  levels = (copy others[..] + more).map(level => Level(5000 + Int(level)))
  expect picture([0] + levels).starts_with("-")
  expect picture([10_000] + levels).starts_with("+")
}
