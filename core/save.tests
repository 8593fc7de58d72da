test "any save either reads back as it was written, or is one that no canceller could make" (
  save: Save,
) {
  if save.is_sound() {
    expect Save.read(save.line()).line() == save.line()
  } else {
    expect Save.read(save.line()) fails :damaged
  }
}

test "a line break after the text is ignored" {
  save = Save { mark: 0.3, bands: [] }
  expect Save.read(save.line() + each("\n", "\r\n")) == save
}

test "another version is refused as that, however the rest is laid out" {
  text = each(Save { mark: none, bands: [] }.line().replace(" 1 ", " 2 "), "onceperturn 2 new")
  expect Save.read(text) fails :unknown_version(2)
}

test "a right checksum doesn't make just anything a save" {
  body = each("", "[]", `{"mark":0.3}`, `{"mark":1.5,"bands":[]}`, `{"mark":"NaN","bands":[]}`)
  expect Save.read(sealed(body)) fails :damaged
}
