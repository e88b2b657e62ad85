fn cut(text: Str) -> List<Text> {
  split_messages(text, "EGXX").map(it => "{it.line_number}: {it.words.join(" ")}")
}

test "a message begins with each paragraph, and at each line that has a time" {
  expect cut("080620Z 9999\nFEW002\nEGXX 080650Z 0300=\nBKN003\n\nOVC001")
    == ["1: 080620Z 9999 FEW002", "3: EGXX 080650Z 0300", "4: BKN003", "6: OVC001"]
}

test "a message begins at its heading, if that ends the line above its time" {
  expect cut("METAR EGXX\n080620Z 9999 SPECI EGYY\n080650Z 0300 FZFG\n080720Z 0200")
    == ["1: METAR EGXX 080620Z 9999", "3: SPECI EGYY 080650Z 0300 FZFG", "4: 080720Z 0200"]
}

test "a time below a remark begins a message only with our code or with weather" {
  expect cut("080620Z 9999 RMK NEXT\n080650Z\nEGXX 080720Z RMK AO2\n080750Z 0300")
    == ["1: 080620Z 9999 RMK NEXT 080650Z", "3: EGXX 080720Z RMK AO2", "4: 080750Z 0300"]
}
