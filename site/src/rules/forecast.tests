import ./helpers { change, fog_limit, forecast_of }

test "a gradual change accepts either state until it ends, and then only the new one" {
  forecast = forecast_of(9999, [change(:gradual, 60, 120, 400)])
  expect forecast.outlook(fog_limit, 59) == :steady(:good)
  expect forecast.outlook(fog_limit, 60) == :changing
  expect forecast.outlook(fog_limit, 119) == :changing
  expect forecast.outlook(fog_limit, 120) == :steady(:bad)
}

test "a change that stays on one side of the threshold excuses nothing" {
  forecast = forecast_of(9999, [change(:gradual, 60, 120, 3000), change(:temporary, 0, 200, 1500)])
  expect forecast.outlook(fog_limit, 90) == :steady(:good)
}

test "a temporary spell can be worse or better, and leaves nothing behind" {
  worse = forecast_of(9999, [change(:temporary, 60, 120, 400)])
  expect worse.outlook(fog_limit, 60) == :at_times(:bad)
  expect worse.outlook(fog_limit, 120) == :steady(:good)
  better = forecast_of(400, [change(:temporary, 60, 120, 5000)])
  expect better.outlook(fog_limit, 119) == :at_times(:good)
}

test "changes take effect in the order of their times, however they're listed" {
  forecast = forecast_of(9999, [change(:sudden, 200, 200, 8000), change(:sudden, 100, 100, 400)])
  expect [99, 100, 199, 200].map(at => forecast.prevailing(:visibility, at))
    == [9999, 400, 400, 8000]
  expect forecast.prevailing(:wind, 300) == forecast.opening.wind
}

test "lasting changes clash only if they coincide and share an element" {
  fog = change(:gradual, 60, 120, 400)
  gale = Change { ..fog, amounts: PerElement { wind: 40, visibility: none, cloud: none } }
  expect fog.clashes_with(change(:gradual, 119, 180, 900))
  expect fog.clashes_with(change(:sudden, 90, 90, 900))
  expect change(:sudden, 90, 90, 400).clashes_with(change(:sudden, 90, 90, 900))
  expect not fog.clashes_with(change(:gradual, 120, 180, 900))
  expect not fog.clashes_with(change(:temporary, 60, 120, 900))
  expect not fog.clashes_with(gale)
}

test "a sudden change overrules a gradual one that ends as it comes" {
  (fog, clearing) = (change(:gradual, 60, 120, 400), change(:sudden, 120, 120, 8000))
  expect forecast_of(9999, [fog, clearing]).prevailing(:visibility, 120) == 8000
  expect forecast_of(9999, [clearing, fog]).prevailing(:visibility, 120) == 8000
}

test "a forecast allows bad weather from a change's first minute, but not outside its period" {
  forecast = forecast_of(9999, [change(each(:gradual, :temporary), 60, 120, 400)])
  expect forecast.allows_bad(fog_limit, 0, 60) and not forecast.allows_bad(fog_limit, 0, 59)
  expect not Forecast { ..forecast, period: Span { from: 0, to: 60 } }.allows_bad(fog_limit, 0, 200)
}
