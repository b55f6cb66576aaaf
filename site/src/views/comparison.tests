import test_tabs { BrowserTab, css }
import ../rules/player { Rating }
import ../visits { club_with, open_halves, open_split, open_teams }

with test_tabs

fn figures(tab: BrowserTab, half: Str) -> Text { tab.texts(css(".{half} .figure")).join(" ") }

test "each skill and each line has a figure and a bar for each team" {
  tab = open_teams(red: ["Fay", "Di", "Ann"], blue: ["Ed", "Cy", "Bo"])
  expect tab.texts(css("dt")).join(",")
    == "Attack,Defense,Stamina,Overall,Front line,Midfield,Back line,Goal"
  expect figures(tab, "skills") == "14 15 20 15 19 20 53 50"
  expect figures(tab, "lines") == "10 9 0 0 9 7 8 6"
  expect tab.attribute(css(".skills .measure:nth-child(2) .shirt-blue"), "style")?.contains("75%")
    == true
  expect tab.texts(css(".verdict"))[0] == "Uneven 25% gap"
  expect tab.count(css(".allowance")) == 0
}

test "an extra player counts in full, or is scaled away as a rolling sub" {
  tab = open_teams(red: ["Fay", "Di", "Ann"], blue: ["Ed", "Cy", "Bo", "Gil"])
  expect tab.has_text(css(".allowance"), "Blue has an extra player, who counts in full.")
  expect figures(tab, "skills") == "14 21 20 20 19 30 53 71"
  tab.click("Is a rolling sub")
  expect tab.has_text(css(".allowance"), "scaled to 3 on the pitch")
  expect figures(tab, "skills") == "14 16 20 15 19 23 53 54"
}

test "the verdict goes from Close to Uneven as one player gets stronger" {
  cases: [(Rating, Str)] = [(6, "Close 5% gap"), (7, "Slight edge 10% gap"), (8, "Uneven 14% gap")]
  (rating, verdict) = cases[each(0..3)]
  tab = open_halves(club_with([], ratings: [("Ann", rating)]))
  expect tab.texts(css(".verdict")) == [verdict]
}

test "two of three teams may have an extra player" {
  tab = open_split(club_with([]), ["Ann", "Bo", "Cy"], ["Di", "Ed", "Flo"], yellow: ["Gus", "Hal"])
  expect tab.texts(css(".verdict span")) == ["34% gap"]
  expect tab.has_text(css(".allowance"), "Red and Blue have an extra player, who counts in full.")
  tab.click("Is a rolling sub")
  expect tab.texts(css(".verdict span"))[0] == "0% gap"
  expect tab.has_text(css(".allowance"), "Each skill is scaled to 2 on the pitch.")
}
