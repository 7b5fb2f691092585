import ./sketches { dial_of }

fn usual() -> Dial { dial_of("nnnnnnndddddddddddppppnn") }

fn dragged(times: [F64], brush: Band? = none, dial: Dial = usual()) -> Dial {
  var drag = Drag(dial, times[0], brush)
  for time in times[1..] { drag.move_to(time) }
  drag.dial()
}

test "a press beside an edge drags the edge to the nearest hour" {
  expect dragged([each(17.7, 18.3), 16.4]) == dial_of("nnnnnnndddddddddppppppnn")
  expect dragged([22.0, 23.5, 1.1]) == dial_of("pnnnnnndddddddddddpppppp")
}

test "an edge at midnight can be taken from either side" {
  dial = dial_of("nnnnnnnddddddddddddddddd")
  expect dragged([each(23.8, 0.2), 22.9], dial: dial) == dial_of("nnnnnnnddddddddddddddddn")
}

test "a press in the middle of a stretch carries all of it" {
  expect dragged([20.0, 18.1]) == dial_of("nnnnnnndddddddddppppnnnn")
}

test "a press that goes nowhere changes nothing" {
  expect dragged([F64(each(0..240)) / 10.0]) == usual()
}

test "dragging back restores what was run over" {
  expect dragged([18.0, 23.0]) == dial_of("nnnnnnnddddddddddddddddn")
  expect dragged([18.0, 23.0, 18.0]) == usual()
}

test "a brush paints the hours that it touches, whichever way it goes" {
  expect dragged([12.9], brush: :sun) == dial_of("nnnnnnndddddsdddddppppnn")
  expect dragged([1.5, 23.5], brush: :sun) == dial_of("ssnnnnndddddddddddppppns")
  expect dragged([1.5, 9.0, 17.0], brush: :sun) == dial_of("nsssssssssssssssssppppnn")
  expect dragged([1.5, 9.0, 17.0, 1.0, 9.0], brush: :sun) == Dial.all_day(:sun)
}
