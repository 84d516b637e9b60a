fn waited(take frame: Frame, frames: Int) -> Frame {
  for _ in 0..frames {
    frame = frame.after(:wait(Wait { seconds: 0.05, watched: 100ms, density: 0.7 }))
  }

  frame
}

test "each step reports its own news, and only a wait takes time" {
  var frame = waited(Frame { bench: Bench.dipped(Hoops {}) }, 2)
  expect frame.time == 200ms and frame.news.is_empty()

  frame = frame.after(:act(:pop(:sleeve, Place {})))
  expect frame.time == 200ms and frame.news == [:popped(:sleeve)]
  expect frame.after(:act(:dip)).news == [:dipped] and waited(frame, 1).news.is_empty()
}

test "a frame keeps the density that it was painted at, until the next wait" {
  frame = waited(Frame { bench: Bench.dipped(Hoops {}) }, 1)
  expect frame.density == 0.7 and frame.after(:act(:dip)).density == 0.7
}
