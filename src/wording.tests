import ./made_up { bloated }

test "a large worker's memory doesn't read the same as the median that it's above" {
  found = Outlier { ..bloated(1), level: 2075 << 20, center: :one(2055 << 20) }
  expect outlier(found) == "  memory 2,075 MiB, above the median of 2,055 MiB\n"
}
