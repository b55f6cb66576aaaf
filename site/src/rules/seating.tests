import ./fixtures { sketch }

test "sizes may differ by one, and no more" {
  expect keeps_rules(sketch("ooo oo"), 2)
  expect not keeps_rules(sketch("oooo oo"), 2)
  expect not keeps_rules(sketch("oo oo"), 3)
  expect keeps_rules([], 4)
}

test "nobody is on a team that isn't playing" { expect not keeps_rules(sketch("o o o"), 2) }

test "a team gets a second keeper only once every team has one" {
  expect not keeps_rules(sketch("kk oo"), 2)
  expect not keeps_rules(sketch("Kk oO"), 2)
  expect keeps_rules(sketch("kk ko"), 2)
  expect keeps_rules(sketch("ko ko oo"), 3)
}

test "locks can force two keepers together" {
  expect keeps_rules(sketch("KK oo"), 2)
  expect keeps_rules(sketch("kk OO"), 2)
}

test "a team of locked players still takes a keeper if it can be the one with the extra player" {
  expect not keeps_rules(sketch("kko OO"), 2)
  expect not keeps_rules(sketch("kk OO koo"), 3)
  expect keeps_rules(sketch("kk OO kOO"), 3)
}
