import clock { FakeClock }

with Clock = FakeClock { ms: 1_799_316_000_250, frozen: true }

test "a wait ends at the next whole second" {
  expect time_to_next_second(Clock.now() - 100ms) == 750ms
}

test "a wait still looks for changes after slow work, and isn't drawn out by a clock set back" {
  expect time_to_next_second(Clock.now() - 10s) == 5ms
  expect time_to_next_second(Clock.now() + 2h) == 1s
}
