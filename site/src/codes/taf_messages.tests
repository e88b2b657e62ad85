const first = "TAF EGXX 080500Z 0806/0906 24008KT CAVOK"

fn cut(text: Str) -> List<Text> { split_messages(text, "EGXX").tafs.map(it => it.join(" ")) }

test "each sign begins a message at its own heading" {
  (gap, second) = each(
    ("=", "0812/0912 CAVOK"),
    (" ", "AMD TAF 0812/0912 CAVOK"),
    (" ", "AMD EGXX 0812/0912 X"),
    (" ", "AMD EGYY COR 081100Z 0812/0912 CAVOK"),
    ("\n", "EGYY 2027-01-08 11:00 081100Z 0812/0912 CAVOK"),
    (" ", "AMD EGYY 081100 0812/0912 CAVOK"),
  )
  expect cut("{first}{gap}{second}") == [first, second]
}

test "a header ends at no equals sign, and a remark's time or a change's period begins no message" {
  text = "FTUK31 EGRR={first} TEMPO 0810/0812 0300 RMK NEXT 081100Z"
  expect cut(text) == [text.replace("=", " ")]
}
