fn title(understood: Int, stars: Int) -> Text { rating(understood, stars).0 }

test title {
  15, 15 => "A National Treasure"
  15, 14 => "Prime Time"
  13, 13 => "Prime Time"
  12, 12 => "Renewed for Another Season"
  9, 0   => "Renewed for Another Season"
  8, 8   => "Moved to a Late Slot"
  5, 0   => "Moved to a Late Slot"
  4, 4   => "Canceled"
  0, 0   => "Canceled"
}
