import ./sketches { dial_of }

fn usual() -> Dial { dial_of("nnnnnnndddddddddddppppdn") }

test "a stretch that runs past midnight is one arc" {
  expect usual().stretches() == [
    Stretch { band: :day, start: 7, length: 11 },
    Stretch { band: :peak, start: 18, length: 4 },
    Stretch { band: :day, start: 22, length: 1 },
    Stretch { band: :night, start: 23, length: 8 },
  ]
}

expect Dial.all_day(:sun).stretches() == [Stretch { band: :sun, start: 0, length: 24 }]

test "an edge moves either way, and across midnight" {
  expect usual().with_edge_moved(18, -2) == dial_of("nnnnnnndddddddddppppppdn")
  expect usual().with_edge_moved(23, 3) == dial_of("ddnnnnndddddddddddppppdd")
  expect usual().with_edge_moved(18, 0) == usual()
}

test "an edge swallows the stretches that it passes" {
  expect usual().with_edge_moved(22, 3) == dial_of("pnnnnnndddddddddddpppppp")
  expect usual().with_edge_moved(22, 99) == Dial.all_day(:peak)
}

test "a stretch keeps its length as it's carried, and the band behind closes the gap" {
  night = Stretch { band: :night, start: 23, length: 8 }
  expect usual().with_stretch_moved(night, 2) == dial_of("dnnnnnnnndddddddddppppdd")
  expect usual().with_stretch_moved(night, -3) == dial_of("nnnnddddddddddddddppnnnn")
  expect usual().with_stretch_moved(night, 24) == usual()
}

test "a stretch that's carried far leaves alone the hours that it passed" {
  peak = Stretch { band: :peak, start: 18, length: 4 }
  expect usual().with_stretch_moved(peak, 8) == dial_of("nnppppnddddddddddddddddn")
}

test "arcs begin just where the band changes" (strokes: List<Stretch>) {
  var dial = Dial.all_day(:day)
  for stroke in strokes { dial = dial.painted(stroke) }
  edges = List.filled_by(24, hour => hour).filter(hour => dial.has_edge(hour))
  if not edges.is_empty() {
    expect dial.stretches().map(stretch => Int(stretch.start)) == edges
  }
}

expect json.try_decode<Dial>(`{"bands":["day","night"]}`) is none
