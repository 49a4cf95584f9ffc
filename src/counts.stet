// What --cards takes: a number of cards, or a range of them such as 6-12.
import ./stack { CardCount }

// A range may have equal ends, and then only differs from a number in what's printed.
pub data Counts { lowest: CardCount, highest: CardCount, is_range: Bool }
  where lowest <= highest, is_range or lowest == highest

pub Counts is Shown {
  fn text(self) -> Text {
    if @is_range { "{@lowest}-{@highest}" } else { "{@lowest}" }
  }
}

pub Counts is FromText {
  misfit = "must be 2 to 26, or a range of those with the lower first, as in 6-12"

  fn read(text: Str) -> Counts? {
    (first, last) = text.cut('-')
    lowest = try CardCount.of(try first.to_int())
    highest = try CardCount.of(try (last else first).to_int())
    if lowest > highest { return none }
    Counts { lowest, highest, is_range: last is not none }
  }
}
