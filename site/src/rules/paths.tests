import ./gear { ChannelId }
import ./model { all_paths }

type Few = Int where 0 <= it < 6

fn wire(from: ChannelId, to: ChannelId) -> Wire { Wire { from: :channel(from), to: :channel(to) } }

test "the paths are those that a slow search finds" (pairs: List<(Few, Few)>, from: Few, to: Few) {
  wires = Set.of(pairs.map(((a, b)) => wire(a, b))).keys()
  expected = all_paths(wires, [:channel(from)], :channel(to))
  found = find_paths(wires, :channel(from), :channel(to), 1000)
  expect found.size == expected.size and found.all(path => expected.has(path))
  expect find_paths(wires, :channel(from), :channel(to), 2).size == min(expected.size, 2)
  expect reaches(wires, :channel(from), :channel(to)) == (expected.size > 0)
}

test "a maze of loops with no way out isn't explored" {
  var wires = List<Wire>()
  for a in 0..15 {
    for b in 0..15 {
      if a != b { wires.push(wire(a, b)) }
    }
  }

  wires.push(wire(0, 15))
  expect find_paths(wires, :channel(0), :channel(15), 6) == [[:channel(0), :channel(15)]]
  expect find_paths(wires, :channel(1), :channel(15), 6).size == 6
}
