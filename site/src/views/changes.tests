import json
import test_tabs { css }
import ../rules/matchday { Matchday }
import ../visits { names_on, news_on, open_equals, open_sample, open_teams, saved_day, toggle }

with test_tabs

// With Gil, Blue has 30 to Red's 19 in stamina. Once Di and Cy have swapped, it's 28 to 21 there,
// 20 to 15 in attack, and 22 to 18 in defense.
test "a latecomer joins the weaker team, and a swap does what it promises" {
  tab = open_teams(red: ["Fay", "Di", "Ann"], blue: ["Ed", "Cy", "Bo"])
  tab.click("Play these teams")
  tab.click("Gil")
  expect news_on(tab) == ["Gil joins Blue"]
  expect names_on(tab, "blue") == ["Bo", "Cy", "Ed", "Gil"]

  tab.click("Lock Gil")
  expect tab.texts(css(".swap .who")) == ["Di", "Cy"]
  expect tab.texts(css(".changes .shirt-blue")) == ["Gil joins Blue", "Cy"]
  expect tab.texts(css(".gain")) == ["Cuts the gap from 37% to 25%"]
  tab.click("Make one swap")
  expect news_on(tab) == ["Gil joins Blue", "Di moves to Blue", "Cy moves to Red"]
  expect tab.texts(css(".verdict")) == ["Uneven 25% gap"]
  tab.click("Got it")
  expect tab.count(css(".changes")) == 0
}

test "a swap or two make a full game close again" {
  tab = open_sample()
  tab.click("Deal teams")
  tab.click("Play these teams")
  tab.click("Zoe")
  expect tab.texts(css(".verdict strong")) == ["Uneven"]
  tab.click(css(".suggestion:last-child button"))
  expect tab.texts(css(".verdict strong"))[0] is "Dead even" | "Close"
  expect news_on(tab).size <= 5 and tab.texts(css(".head-count")) == ["11 players", "11 players"]
}

test "a tick that's taken back leaves the teams as they were" {
  tab = open_teams(red: ["Fay", "Di", "Ann"], blue: ["Ed", "Cy", "Bo"])
  tab.click("Gil")
  toggle(tab, ["Gil"])
  expect names_on(tab, "blue") == ["Bo", "Cy", "Ed"] and news_on(tab).size == 2
  tab.click("Deal again")
  expect news_on(tab) == []
}

// Moving Di leaves a gap of 32%, where Gil would leave 42% and Ann 65%.
test "the page says when even sizes cost someone their lock" {
  tab = open_teams(red: ["Di", "Ann", "Gil"], blue: ["Cy", "Bo"])
  for name in ["Di", "Ann", "Gil"] { tab.click("Lock {name}") }
  toggle(tab, ["Cy"])
  expect news_on(tab)
    == ["Cy leaves Blue", "Di is unlocked and moves to Blue, to keep the sizes even"]
}

// Tick all is only offered before the deal, so it's tapped in a tab that hasn't heard of one.
test "four latecomers at once move nobody" {
  tab = open_equals(red: ["Ann", "Bo"], blue: ["Cy", "Di"], away: ["Ed", "Flo", "Gus", "Hal"])
  tab.click("Play these teams")
  started = saved_day(tab)
  tab.store(:local, "matchday", json.encode(Matchday(started.club)))
  tab.store(:local, "matchday", json.encode(started), is_heard: false)
  tab.click("Tick all")
  expect tab.texts(css(".head-count")) == ["4 players", "4 players"]
  expect names_on(tab, "red")[..2] == ["Ann", "Bo"] and names_on(tab, "blue")[..2] == ["Cy", "Di"]
}
