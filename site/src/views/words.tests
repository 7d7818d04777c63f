import ../rules/helpers { spring_of }

expect listed(["Ash"]) == "Ash"
expect listed(["Ash", "Dash", "Hob"]) == "Ash, Dash and Hob"

test "the headline tells a clean sweep from a plain win or a tie" {
  expect favorite_line(spring_of(["hhsbbss", "sh", "sh", "sh", "sh"])) == "Every female chose Ash!"
  expect favorite_line(spring_of(["hh", "sh", "sh", "sh", "sh"])) == "Ash won 4 of the 8 females."
  expect favorite_line(spring_of(["sh"])) == "Basalt and Cinder each won 4 of the 8 females."
}
