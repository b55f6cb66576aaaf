import ./fixtures { sketch, split_of }

test "a swap is between free players of a kind, on different teams" {
  teams = split_of(sketch("koO koo"))
  expect teams.can_swap_alike(0, 3) and teams.can_swap_alike(1, 4)
  expect not teams.can_swap_alike(0, 4)
    and not teams.can_swap_alike(2, 4)
    and not teams.can_swap_alike(4, 5)
}

test "saved teams that break a rule aren't loaded" {
  saved = json.encode(split_of(sketch("ko ko")))
  expect json.try_decode<Split>(saved) == split_of(sketch("ko ko"))
  expect json.try_decode<Split>(saved.replace(`"team":1`, `"team":0`)) is none
}
