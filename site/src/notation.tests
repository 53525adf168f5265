fn loop_of(length: Length, layers: [Layer]) -> Loop {
  Loop.of(length, layers) else panic("this is a fair loop")
}

// Saves and links have this text in them, so it can't change.
test "a loop is written as the format says" {
  looped = loop_of(2000, [
    Layer {
      blows: [Blow { at: 0, seat: 0, twentieths: 17 }, Blow { at: 1999, seat: 6, twentieths: 14 }],
    },
    Layer { tilts: [none, Tilt { x: -28, y: 0 }, Tilt { x: 7, y: 28 }], is_muted: true },
  ])

  expect write(looped) == "p0000H0WF6E._m.--0SZu_2000"
  expect read_back("p0000H0WF6E._m.--0SZu_2000") == looped
}

test "any loop reads back exactly" (length: Length, first: Layer, others: List<Layer>) {
  layers = ([first] + others[..min(others.size, 3)]).map(it => Layer {
    blows: it.blows[..min(it.blows.size, 100)].map(blow => Blow { ..blow, at: blow.at % length }),
    tilts: it.tilts[..min(it.tilts.size, length / 50)],
    is_muted: it.is_muted,
  })

  looped = loop_of(length, layers)
  expect read_back(write(looped)) == looped
}

test "text that isn't a possible loop is refused" {
  expect read_back("p{"0000H".repeat(100)}.{"SS".repeat(20)}_p._p._p._1000") is not none
  expect read_back(
    each(
      "",
      "2000",
      "p0000H._",
      "p0000H._999",
      "p0000H._30001",
      "x0000H._2000",
      "p0000H_2000",
      "p0000._2000",
      "p0007H._2000",
      "p0000L._2000",
      "p0WG0H._2000",
      "pzzz0H._30000",
      "p00é0._2000",
      "p.S_2000",
      "p.-S_2000",
      "p.vS_2000",
      "p.{"SS".repeat(21)}_1000",
      "p{"0000H".repeat(101)}._2000",
      "p._p._p._p._p._2000",
    )
  ) is none
}
