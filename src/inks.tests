pub fn palette_of(texts: [Str]) -> Palette {
  Palette { choices: texts.map(text => Choice.read(text) else panic("it isn't a choice")) }
}

expect Choice.read("P=#8b5a2b") == Choice { color: :purple, ink: "#8b5a2b" }
expect Choice.read(".=#FFF3d0") == Choice { color: :white, ink: "#fff3d0" }

test "any ink is read for any letter, in either case" (color: Color, red: u8, rest: u16) {
  ink = "#{red.hex(2)}{rest.hex(4)}"
  text = "{Char(color.letter)}={ink}"
  expect Choice.read(text) is some(choice)
    and choice == Choice { color, ink }
    and "{choice}" == text
  expect Choice.read(text.upper_ascii()) == Choice { color, ink }
}

test "a letter has to be written as in a picture" {
  expect Choice.read("{each("", "W", "p", "PP", " P", "P ", "purple", "é", "=")}=#8b5a2b") is none
}

test "an ink in any other form is refused" {
  expect Choice.read(each("", "P", "P=", "P=#", "P=brown", "P=8b5a2b", "P#8b5a2b")) is none
  digits = each("8b5", "8b5a2", "8b5a2b0", "8b5a2bff", "8b5a2g", "+8b5a2", "-00000", "0x5a2b")
  expect Choice.read("P=#{digits}") is none
  expect Choice.read("P=#{each("8b_a2b", "8b5a2 ", "8b5a2b\n", "#8b5a2", "8b5aé", `"><b>a`)}")
    is none
}

test "a letter that isn't named keeps its usual ink" {
  palette = palette_of(["P=#8b5a2b", ".=#fff3d0"])
  expect Color.all.map(color => palette.ink(color)).join(" ")
    == "#fff3d0 #d92b2b #f58a1f #ffde3b #2fa866 #4aa3e8 #8b5a2b #222222"
}

test "inks are shared whether they're chosen or usual, and in either case" {
  expect Palette {}.shared().is_empty()
  expect palette_of(["P=#222222", "K=#6f3fa8", "R=#222223"]).shared().is_empty()
  expect palette_of(["P=#222222", "R=#ABCDEF", "G=#abcdef", ".=#AbCdEf"]).shared()
    == [[:white, :red, :green], [:purple, :black]]
}
