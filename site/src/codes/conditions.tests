import ./words { words_of }

fn amounts(text: Str) -> PerElement<Amount?> { read_conditions(words_of(text)).amounts }

test "the wind is the gust if there is one, in knots" {
  expect amounts("27015KT").wind == 15 and amounts("27015G28KT").wind == 28
  expect amounts("vrb02kt").wind == 2 and amounts("00000KT").wind == 0
  expect amounts("18010G15MPS").wind == 29 and amounts("18050KMH").wind == 27
  expect amounts("140P99KT").wind == 99 and amounts("140105KT").wind == 105
  expect amounts("/////KT").wind is none and amounts("2701KT").wind is none
}

test "the visibility is the prevailing one, in meters" {
  expect amounts("0800").visibility == 800 and amounts("9999").visibility == 10_000
  expect amounts("2000 0800NE").visibility == 2000 and amounts("2000 0800").visibility == 2000
  expect amounts("1/2SM").visibility == 804 and amounts("1 1/2SM").visibility == 2414
  expect amounts("M1/4SM").visibility == 402 and amounts("10SM").visibility == 10_000
  expect amounts("1/0SM").visibility is none
}

test "the cloud base is the lowest ceiling" {
  expect amounts("FEW002 SCT003 OVC020 BKN008CB").cloud == 800
  expect amounts("SCT002").cloud == no_ceiling and amounts("VV001").cloud == 100
  expect amounts("VV///").cloud == 0 and amounts("4000 BR").cloud is none
  expect amounts("CAVOK") == PerElement { wind: none, visibility: 10_000, cloud: no_ceiling }
}

test "groups that aren't scored are passed over, and mistakes are pointed out" {
  words = words_of("AUTO 27O15KT 240V300 1 1/2SM R27/0600U -SHRA VCTS BKN04 M01/M02 Q1013 RESN=")
  expect read_conditions(words).unread == ["27O15KT", "BKN04"]
}

test "no words make the reader panic" (first: Text, second: Text) {
  ending = each("", "KT", "SM")
  _ = read_conditions(words_of("{first} {second}{ending}"))
}

test "a wind whose direction wasn't measured still has its speed" {
  expect amounts("///28G41KT").wind == 41
}

test "a speed that's just under half a knot over is rounded down" {
  expect amounts("VRB05G125KMH").wind == 67 and amounts("18025KMH").wind == 13
}

test "a layer that may be the ceiling, and can't be read, leaves the cloud base unknown" {
  layer = each("BKN///", "OVC///CB", "BKN04", "///004")
  expect amounts("FEW002 {layer}").cloud is none and amounts("{layer} OVC030").cloud is none
  expect read_conditions(words_of("FEW002 {layer}")).unread == [layer]
}

type Cover = few | sct | bkn | ovc
type Damage = whole | no_height | no_cover | neither | short

test "damage to a sky's layers may lose its cloud base, but never changes it" (
  layers: List<(Cover, Damage)>,
) {
  form = each("", "CB", "TCU", "///")

  // The layers rise by 100 ft each, as they're written from the lowest up.
  var sound = "", damaged = "", is_hidden = false, has_ceiling = false
  for i, (cover, damage) in layers[..min(layers.size, 4)] {
    (code, height) = (cover.name.upper_ascii(), (i + 1).zero_pad(3))
    sound.add(" {code}{height}")
    damaged.add(match damage {
      :whole => " {code}{height}{form}"
      :no_height => " {code}///{form}"
      :no_cover => " ///{height}{form}"
      :neither => " //////{form}"
      :short => " {code}{height[1..]}{form}"
    })

    if damage != :whole and not has_ceiling { is_hidden = true }
    if cover is :bkn | :ovc { has_ceiling = true }
  }

  found = amounts(damaged).cloud
  expect found == amounts(sound).cloud or (is_hidden and found is none)
}

test "three miles isn't below 4,828 m, and a fraction that has lost its space isn't read" {
  expect amounts("3SM").visibility == 4828
  expect amounts("11/4SM").visibility is none
}

test "a visibility in miles is below just the limits that the true distance is below" {
  for sixteenths in 0..=6 * 16 {
    (whole, part) = (sixteenths / 16, sixteenths % 16)
    text = if part == 0 { "{whole}SM" } else { "{whole} {part}/16SM" }

    // A mile is 63,360 inches, and an inch is 25.4 mm.
    tenths_of_a_millimeter = sixteenths * 63_360 / 16 * 254
    meters = Int(amounts(text).visibility else panic("it can be read"))
    for limit in [meters, meters + 1] {
      expect (meters < limit) == (tenths_of_a_millimeter < limit * 10_000)
    }
  }
}

test "a layer of slashes may be the ceiling" {
  layer = each("//////", "//////CB", "//////TCU", "/////////", "///CB")
  expect amounts("{each("FEW002", "SCT002///")} {layer}").cloud is none
  expect amounts("{layer} BKN020").cloud is none and amounts("BKN003 {layer}").cloud == 300
  expect read_conditions(words_of("FEW002 {layer}")).unread == [layer]
}

test "slashes for a missing wind, visibility, weather or temperature are no layer" {
  found = read_conditions(words_of("AUTO /////KT //// // FEW002 {each("/////", "///05")} Q1013"))
  expect found.amounts == PerElement { wind: none, visibility: none, cloud: no_ceiling }
  expect found.unread == []
}

test "a visibility is read after a wind that's mistyped or missing" {
  wind = each("24O08KT", "24008", "24008 KT", "VRB02", "/////KT", "/////", "24008KT 200V28O", "")
  expect amounts("{wind} 0300 FG").visibility == 300
}

test "four digits out of a visibility's place are pointed out, unless they're 9999" {
  found = read_conditions(words_of(each("BKN004 0800", "0800 24008KT", "24008KT FG 0800")))
  expect found.amounts.visibility is none and found.unread == ["0800"]
  expect amounts("NSW 9999").visibility == 10_000
}

test "a second wind ends the conditions, unless it's straight after the first" {
  expect amounts("24008KT 24004MPS 0300") == PerElement { wind: 8, visibility: 300, cloud: none }
  expect read_conditions(words_of("24008KT FG 24004MPS 0300")).unread == ["24004MPS", "0300"]
}
