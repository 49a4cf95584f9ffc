expect Counts.read("9") == Counts { lowest: 9, highest: 9, is_range: false }
expect Counts.read("9-9") == Counts { lowest: 9, highest: 9, is_range: true }

test "a range is read just when it goes forward, within 2 to 26" {
  for lowest in 0..30 {
    for highest in 0..30 {
      text = "{lowest}-{highest}"
      if 2 <= lowest <= highest <= 26 {
        expect Counts.read(text) is some(counts) and "{counts}" == text
      } else {
        expect Counts.read(text) is none
      }
    }
  }
}

test "anything else is refused" {
  expect Counts.read(each("", "-", "6-", "-6", "6--9", "6-9-12", "6 - 9", "six", "1", "27")) is none
}
