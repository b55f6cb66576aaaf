test "a saved club that has two teams in one shirt isn't loaded" {
  saved = json.encode(Club())
  expect json.try_decode<Club>(saved.replace("white", "green"))?.shirts
    == [:red, :blue, :yellow, :green]
  expect json.try_decode<Club>(saved.replace("white", "red")) is none
}
