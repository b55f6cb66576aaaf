import random
import ./fixtures {
  apart, every_deal, marks, random_requests, random_split, sketch, split_of, together,
}

fn marks_for(base: Split, requests: [Request]) -> Text {
  var search = Search(base, granted(base, requests))
  marks((search.near(base) else panic("what's granted can be kept")).seats, requests)
}

test "a request gives way to those above it, and to nothing below" {
  base = split_of(sketch("oooo oooo"))
  expect marks_for(base, [together(0, 1), together(1, 2), apart(0, 2), apart(0, 3)]) == "kkxk"
  expect marks_for(base, [apart(0, 2), together(0, 1), together(1, 2), together(0, 9)]) == "kkx-"
}

test "a request gives way to even sizes, locks and spread keepers" {
  expect marks_for(split_of(sketch("o o")), [together(0, 1)]) == "x"
  expect marks_for(split_of(sketch("Oo Oo")), [together(0, 2), together(0, 3)]) == "xk"
  expect marks_for(split_of(sketch("ko ko")), [together(0, 2)]) == "x"
  expect marks_for(split_of(sketch("kko kko")), [together(0, 3), together(0, 1)]) == "kk"
}

test "what's granted is the best of every possible deal" {
  set_time_limit(120s)
  (team_count, most) = each((2, 10), (3, 8), (4, 7))
  var rng = random.new(each(0..4))
  for _ in 0..60 {
    base = random_split(rng.between(team_count, most), team_count, edit rng)
    requests = random_requests(base.seats.size + 1, edit rng)
    expect marks_for(base, requests) == every_deal(base).map(seats => marks(seats, requests)).min()
  }
}
