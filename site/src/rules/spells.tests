import ./clock { Time }
import ./forecast { Change }
import ./helpers { change, fog_limit, forecast_of, logbook_of }
import ./minutes { compare }
import ./weather { Amount }

// Each reading stands for up to 100 minutes, in a shift of 300.
fn spells(opening: Amount, changes: List<Change>, readings: [(Time, Amount)]) -> List<Spell> {
  forecast = forecast_of(opening, changes)
  minutes = compare(Span { from: 0, to: 300 }, forecast, logbook_of(readings), fog_limit, 100)
  check_spells(forecast, fog_limit, minutes, 50)
}

fn usage(found: [Spell]) -> List<(Int, Int, Bool)> {
  found.map(it => (it.used, it.scored, it.is_flagged))
}

test "a spell may take up exactly its share, and not a minute more" {
  showers = change(:temporary, 0, 100, 400)
  expect usage(spells(9999, [showers], [(0, 400), (50, 9999)])) == [(50, 100, false)]
  expect usage(spells(9999, [showers], [(0, 400), (51, 9999)])) == [(51, 100, true)]
}

test "minutes with no observation count neither for a spell nor against it" {
  showers = change(:temporary, 0, 300, 400)
  expect usage(spells(9999, [showers], [(0, 400), (60, 9999), (70, 400)])) == [(160, 170, true)]
  expect usage(spells(9999, [showers], [])) == [(0, 0, false)]
}

test "a temporary improvement has a share too" {
  expect usage(spells(400, [change(:temporary, 0, 100, 5000)], [(0, 400), (20, 5000)]))
    == [(80, 100, true)]
}

test "weather that has come to prevail isn't charged to a spell" {
  changes = [change(:temporary, 0, 100, 400), change(:gradual, 30, 60, 300)]
  expect usage(spells(9999, changes, [(0, 400)])) == [(30, 100, false)]
}

test "a spell that doesn't cross the threshold in the shift isn't checked" {
  expect spells(
    9999,
    [change(:temporary, 0, 100, 3000), change(:temporary, 300, 400, 400)],
    [(0, 3000)],
  ).is_empty()
}

test "a flagged spell's share is never shown as an allowed one" {
  expect spells(
    9999,
    [change(:temporary, 0, 299, 400)],
    [(0, 400), (99, 400), (150, 9999), (240, 9999)],
  ).map(it => it.percent()) == [51]
}
