import ./clock { Time }
import ./forecast { Change }
import ./helpers { change, fog_limit, forecast_of, logbook_of }
import ./minutes { compare }
import ./weather { Amount }

// Each reading stands for up to 100 minutes, in a shift of 300.
fn spells(opening: Amount, changes: List<Change>, readings: [(Time, Amount)]) -> List<Spell> {
  forecast = forecast_of(opening, changes)
  hours = Span { from: 0, to: 300 }
  minutes = compare(hours, Series.of(forecast), logbook_of(readings), fog_limit, 100)
  check_spells(hours, forecast, fog_limit, minutes, 50)
}

fn usage(found: [Spell]) -> List<(Int, Int, Standing)> {
  found.map(it => (it.used, it.scored, it.standing))
}

test "a spell may take up exactly its share, and not a minute more" {
  showers = change(:temporary, 0, 100, 400)
  expect usage(spells(9999, [showers], [(0, 400), (50, 9999)])) == [(50, 100, :allowed)]
  expect usage(spells(9999, [showers], [(0, 400), (51, 9999)])) == [(51, 100, :flagged)]
}

test "minutes with no observation count neither for a spell nor against it" {
  showers = change(:temporary, 0, 300, 400)
  expect usage(spells(9999, [showers], [(0, 400), (60, 9999), (70, 400)])) == [(160, 170, :flagged)]
  expect usage(spells(9999, [showers], [])) == [(0, 0, :allowed)]
}

test "a spell that runs out of the shift is in doubt until the rest of it couldn't clear it" {
  showers = change(:temporary, 200, 340, 400)
  standings = [50, 51, 70, 71].map(
    lasts => spells(9999, [showers], [(200, 400), (200 + lasts, 9999)])[0].standing
  )
  expect standings == [:allowed, :in_doubt, :in_doubt, :flagged]
}

test "a temporary improvement has a share too" {
  expect usage(spells(400, [change(:temporary, 0, 100, 5000)], [(0, 400), (20, 5000)]))
    == [(80, 100, :flagged)]
}

test "weather that has come to prevail isn't charged to a spell" {
  changes = [change(:temporary, 0, 100, 400), change(:gradual, 30, 60, 300)]
  expect usage(spells(9999, changes, [(0, 400)])) == [(30, 100, :allowed)]
}

test "a spell that doesn't cross the threshold in the shift isn't checked" {
  expect spells(
    9999,
    [change(:temporary, 0, 100, 3000), change(:temporary, 300, 400, 400)],
    [(0, 3000)],
  ).is_empty()
}

test "a flagged spell's share is never shown as an allowed one" {
  expect spells(
    9999,
    [change(:temporary, 0, 299, 400)],
    [(0, 400), (99, 400), (150, 9999), (240, 9999)],
  ).map(it => it.percent()) == [51]
}
