test "what's written reads back" (hours: Hours, routes: List<Route>, certainty: Certainty) {
  expect read_certainty(write_certainty(certainty)) == certainty
  expect read_hours(write_hours(hours)) == hours
  expect read_routes(write_routes(routes)) == Route.all.filter(route => routes.has(route))
}

test "remedies read back in their usual order, once each" (remedies: List<Remedy>) {
  expect read_remedies(write_remedies(remedies))
    == Remedy.all.filter(remedy => remedies.has(remedy))
}

test "a remedy is known only by its whole name" {
  expect read_remedies("lane-tram-bridge-lane") == [:bridge, :lane]
  expect read_remedies(each("", "-", "lanes", "Lane")).is_empty() and read_remedies(none).is_empty()
}

test "nonsense is refused" {
  expect read_hours(each("", "9", "9-9", "10-9", "5-9", "9-23", "a-b")) is none
  expect read_routes("5") is none and read_routes(none) is none
  expect read_journey("market", "market") is none and read_journey("market", "moon") is none
  expect read_certainty(each("", "7", "8", "950", "high")) is none and read_certainty(none) is none
  expect read_month("-1") is none and read_month("99999999999") is none
}
