// The good presses here are from 167 to 222, and then from 708.
const timing = Timing {
  shortest: 100,
  longest: 150,
  ring: Chance { from: 300, until: 340, lap: 541 },
}

fn miss(press: Int, release: Int, ready_at: Int = 0) -> Miss? {
  timing.miss(Pull { press, release }, ready_at)
}

test "a press is measured to the nearest good one, and rounded up" {
  (press, tenths) = each((160, -2), (161, -1), (166, -1), (223, 1), (228, 1), (229, 2))
  expect miss(press, press + 120) == Miss.press(tenths)
}

test "a tie is early" {
  expect [464, 465, 466].map(press => miss(press, 600))
    == [Miss.press(41), :press(-41), :press(-41)]
}

test "a good press from before the dresser was ready doesn't count" {
  expect miss(230, 350, ready_at: 222) == Miss.press(2)
  expect miss(230, 350, ready_at: 223) == Miss.press(-80)
}

test "after a good press, a release is measured to whichever green is the tighter" {
  expect [299, 300, 330, 331].map(release => miss(180, release))
    == [some(Miss.release(-1)), none, none, some(:release(1))]
  expect [303, 310, 339, 346].map(release => miss(210, release))
    == [some(Miss.release(-2)), none, none, some(:release(2))]
}
