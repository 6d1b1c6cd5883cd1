test learned {
  100s, 100s => 100s
  100s, 200s => 120s
  100s, 50s  => 95s
  100s, 400s => 160s
  100s, 3h   => 160s
  100s, 0s   => 100s
  100s, -1h  => 100s
}

test "a poor guess is outgrown within twenty visits if it's short, and forty if it's long" {
  guess = each(10s, 1m, 10m)
  var typical = guess
  for _ in 0..if guess < 3m { 20 } else { 40 } { typical = learned(typical, 3m) }
  expect 170s < typical < 190s
}
