import ./helpers { ring_of }

test "the ring walks past a hat, and back the other way after a catch" {
  frames =
    frames_of(ring_of(".^.."), Rhyme { first: 3, second: 3, skips_hats: true, reverses: true })
  expect frames[1..9].map(frame => frame.scene.position else 99) == [0, 2, 3, 3, 2, 0, -2, -2]
  expect frames[3..6].map(frame => frame.happening) == [:beat(3), :caught(3), :beat(1)]
  expect frames[3..6].map(frame => frame.scene.is_arch_down) == [false, true, false]
  expect frames[frames.size - 1].scene.seated == [3, 2, 0]
  expect frames[frames.size - 1].happening == :left(1)
}

test "the child under the arch is the one who's counted, and is never seated" (
  ring: Ring,
  rhyme: Rhyme,
) {
  var under_arch = List<Int>()
  for frame in frames_of(ring, rhyme) {
    position = frame.scene.position else continue
    place = position.floor_mod(ring.size())
    expect not frame.scene.seated.has(place)
    if frame.happening is :beat(_) { under_arch.push(place) }
  }

  expect under_arch == count_out(ring, rhyme).turns.flat_map(turn => turn.beats)
}
