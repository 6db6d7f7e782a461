import ./fixtures { moves }

expect distance(moves("bwsb"), moves("bwsb")) == 0
expect distance(moves(""), moves("bws")) == 3
expect distance(moves("bbbb"), moves("ssssssss")) == 8

test "an extra move at the start counts once, though it shifts all the others" {
  expect line_up(moves("bws"), moves("sbws"))
    == [:added(:splash), :same(:bob), :same(:whistle), :same(:splash)]
}

test "a dropped move and a changed one are each marked where they happen" {
  expect line_up(moves("bwsbb"), moves("bsbw"))
    == [:same(:bob), :dropped(:whistle), :same(:splash), :same(:bob), :changed(:bob, :whistle)]
}

test "two moves that swap places are shown as two changes" {
  expect line_up(moves("bw"), moves("wb")) == [:changed(:bob, :whistle), :changed(:whistle, :bob)]
}

// Every routine that one added, dropped or changed move can make from this one.
fn one_edit_from(start: [Move]) -> List<List<Move>> {
  var found = List<List<Move>>()
  for at in 0..=start.size {
    if at < start.size { found.push(start[..at] + start[at + 1..]) }
    for move in Move.all {
      found.push(start[..at] + [move] + start[at..])
      if at < start.size { found.push(start[..at] + [move] + start[at + 1..]) }
    }
  }

  found
}

test "the distance is how many single edits a blind search needs" {
  start = moves(each("bwsb", "bbbb", "swwbs"))
  var seen = Set.of([start]), frontier: List<List<Move>> = [start]
  for edit_count in 1..=3 {
    var reached = List<List<Move>>()
    for next in frontier.flat_map(known => one_edit_from(known)) {
      if seen.has(next) { continue }
      expect distance(start, next) == edit_count
      seen.add(next)
      reached.push(next)
    }

    frontier = reached
  }
}
