fn run_of(cut: Size, across: Side, along: Side, count: Size) -> Run {
  Run { cut, across, along, is_rotated: false, count }
}

test "pieces that exactly fill the width share a strip, and an eighth less needs another" {
  wanted = [run_of(0, 20, 20, 16)]
  expect total_length(pack(wanted, 320)) == 20
  expect total_length(pack(wanted, 319)) == 40
}

test "shorter pieces fill the end of a longer piece's strip" {
  expect pack([run_of(0, 10, 10, 13), run_of(1, 30, 40, 7)], 100) == [
    Strip { length: 40, copies: 2, runs: [run_of(1, 30, 40, 3), run_of(0, 10, 10, 1)] },
    Strip { length: 40, copies: 1, runs: [run_of(1, 30, 40, 1), run_of(0, 10, 10, 7)] },
    Strip { length: 10, copies: 1, runs: [run_of(0, 10, 10, 4)] },
  ]
}

test "nothing needs no strips" {
  expect pack([], 100).is_empty() and pack([run_of(0, 10, 10, 0)], 100).is_empty()
}

test "a huge count takes only a few kinds of strip" {
  expect pack([run_of(0, 3, 5, 100_000_000)], 9).map(strip => strip.copies) == [33_333_333, 1]
}

type Small = Int where 1 <= it <= 24

// A slow model, which puts one piece at a time in the first strip that has room for it.
fn length_by_hand(sizes: [(Small, Small, Small)], width: Int) -> Int {
  var rooms = List<Int>(), length = 0
  for (across, along, count) in sizes.sorted_by(size => (-size.1, -size.0)) {
    for _ in 0..count {
      if rooms.find_where(room => room >= across) is some(at) {
        rooms[at] -= across
      } else {
        rooms.push(width - across)
        length += along
      }
    }
  }

  length
}

test "packing in bulk matches packing by hand" (sizes: List<(Small, Small, Small)>, extra: Small) {
  wanted = List.filled_by(
    sizes.size,
    at => run_of(at, Eighths(sizes[at].0), Eighths(sizes[at].1), sizes[at].2),
  )
  expect Int(total_length(pack(wanted, Eighths(23 + extra)))) == length_by_hand(sizes, 23 + extra)
}
