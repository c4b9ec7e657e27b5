import ./figures { early_gold }

fn title_look(name: Name, crop: Name) -> Text {
  look_of_title(early_gold(name: name, crop: crop).title())
}

test "a title's look goes by its name and its crop, and not by the spaces at their ends" {
  (name, crop) =
    (each("Gold", " gold ", "Gold (F1)"), each("Melon", " Mel\u{200b}on ", "Melon (red)"))
  for (other_name, other_crop) in [
    ("Gold", "Melon"), ("Gold (F1)", "Melon"), ("Gold", "Melon (red)"),
  ] {
    is_same = (look_of(name), look_of(crop)) == (look_of(other_name), look_of(other_crop))
    expect (title_look(name, crop) == title_look(other_name, other_crop)) == is_same
  }
}
