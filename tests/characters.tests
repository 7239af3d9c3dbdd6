import copyfit { Font, MissingGlyph, text }
import ./helpers { listed }

test "a font needs a space, even if the copy has none" {
  var advances = Map.of_pairs([('a', u16(1)), ('b', u16(1))])
  expect listed(text("ab"), 30, font: Font.proportional(1, advances)) fails MissingGlyph {
    char: ' ',
  }

  advances[' '] = 1
  expect listed(text("ab"), 30, font: Font.proportional(1, advances)) == ["ab"]
}

test "Japanese wraps only at ASCII spaces" {
  opening = "本日開店\u{3000}東京駅前"
  expect listed(text(opening), 18) == [opening]
  expect listed(text(opening), 17) == []
  expect listed(text("本日開店 東京駅前"), 8) == ["本日開店 / 東京駅前"]
}

test "a no-break space may have a line to itself" {
  expect listed(text("a \u{a0} b"), 1) == ["a / \u{a0} / b"]
}

test "an emoji is as wide as its characters are" {
  phone = "\u{260e}\u{fe0f}"
  expect listed(text("{phone} 999"), 5) == ["{phone} 999"]
  expect listed(text("{phone} 999"), 4) == ["{phone} / 999"]
}
