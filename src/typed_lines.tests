// Returns what the line means in a game whose gifts are numbered from 0 in this order.
fn meaning_of(line: Str) -> Meaning {
  names: List<Text> = ["Bibs", "#1 Dad mug", "\u{200b}#undo", "\u{200b}# Swing", "Hat®", "Hat™"]
  meaning(line, GiftIndex.new(names))
}

test meaning_of {
  " BIBS"       => :present(0)
  "Crib"        => :not_listed
  ""            => :skipped
  "#1 dad mug"  => :present(1)
  "# 1 Dad mug" => :skipped
  "#undo"       => :undo
  "#Undo"       => :present(2)
  "#undo Bibs"  => :undo_with_more
  "# swing"     => :present(3)
  "hat ™"       => :present(5)
  "Hat"         => :not_listed
}
