// Phrases that several views use.

pub fn listed(names: [Text]) -> Text {
  if names.size < 2 { return names.join("") }
  "{names[..names.size - 1].join(", ")} and {names[names.size - 1]}"
}

expect listed(["Ash"]) == "Ash"
expect listed(["Ash", "Dash", "Hob"]) == "Ash, Dash and Hob"
