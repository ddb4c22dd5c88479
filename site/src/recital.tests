// The band's first beat comes at 1250 on the page's clock.
fn started() -> Recital { Recital(:cowbells, :walk, Stance {}, 1000.0) }

test "a gesture is timed from the first beat, and is part of the song until its end" {
  times = [0.0, 1000.0, 1250.4, 60_649.0, 60_650.0]
  expect times.map(at => started().input(:keyboard, at, :press)?.ms)
    == [-250, -250, 0, 59_399, none]
}

test "a leap of over 40 ms is a stall, and the clock never goes back" {
  var recital = started()
  for (ms, since_stall) in [(1000, 0), (1040, 40), (900, 40), (1081, 0)] {
    _ = recital.catch_up(ms)
    expect recital.ms_since_stall() == since_stall
  }
}
