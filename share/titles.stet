// What a part and an entry are called, so that the page and the server's refusals name them alike.

// Its name and its equipment, which together tell a part from every other.
pub fn part_title(name: Str, equipment: Str) -> Text {
  if equipment.is_blank() { name } else { "{name} · {equipment}" }
}

pub fn entry_title(name: Str, equipment: Str, position: Str) -> Text {
  dotted([part_title(name, equipment), position])
}

// Joins the facts that aren't blank.
pub fn dotted(facts: [Text]) -> Text { facts.filter(fact => not fact.is_blank()).join(" · ") }

expect entry_title("Seal", "Fire pump", "No. 1") == "Seal · Fire pump · No. 1"
expect entry_title("Belt", " ", "Aft") == "Belt · Aft"
expect entry_title("Belt", "", " ") == "Belt"
