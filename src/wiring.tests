import ./planning
import ./sample_plant { as_sent, sample_wiring, takes_of }

// Here a crosspoint is written as a take is, with its source first.
fn crosspoints_of(pairs: [(Int, Int)]) -> Crosspoints {
  Map.of(pairs, ((source_id, destination_id)) => (destination_id, source_id))
}

fn expanded(before: [(Int, Int)], pairs: [(Int, Int)]) -> Crosspoints {
  takes = sample_wiring().resolve(as_sent(takes_of(pairs)), Map())
  planning.plan(sample_wiring(), crosspoints_of(before), Map(), 1, [], takes).after
}

test "a take on one router is one crosspoint" {
  expect expanded([(112, 121), (112, 122)], [(111, 121)])
    == crosspoints_of([(111, 121), (112, 122)])
}

test "each take that spans routers gets a tie-line of its own, even for the same source" {
  expect expanded([], [(111, 221), (111, 222)])
    == crosspoints_of([(111, 127), (217, 221), (111, 128), (218, 222)])
  expect expanded([], [(111, 221), (111, 222), (111, 223)]) fails Unroutable {
    position: 2,
    obstacle: :no_free_tie_line,
  }
}

test "a tie-line goes one way, and a route takes only one" {
  expect expanded([], [each((211, 321), (311, 121))]) fails Unroutable {
    position: 0,
    obstacle: :no_free_tie_line,
  }
}

test "a destination keeps its tie-line for another source of the same router" {
  expect expanded([(111, 128), (218, 221)], [(113, 222), (112, 221)])
    == crosspoints_of([(112, 128), (218, 221), (113, 127), (217, 222)])
}

test "a tie-line that a take gives up is free even for an earlier take of the salvo" {
  before = [(211, 227), (117, 121)]
  expect expanded(before, [(212, 122)]) fails Unroutable {
    position: 0,
    obstacle: :no_free_tie_line,
  }

  expect expanded(before, [(212, 122), (111, 121)])
    == crosspoints_of([(212, 227), (117, 122), (111, 121)])
}

// No such tie-line can be added now, but a database may have one from before.
test "the order of the takes doesn't matter even if one tie-line is feeding another" {
  inward = (212, 121)
  outward = (111, 221)
  expect expanded(
    [(211, 227), (117, 127)],
    each([inward, outward], [outward, inward]),
  ) fails Unroutable { obstacle: :no_free_tie_line, .. }
}

test "a take has to name an ordinary source and an ordinary destination" {
  expect expanded([], [each((999, 121), (122, 121))]) fails Unroutable {
    position: 0,
    obstacle: :unknown_source,
  }

  expect expanded([], [each((111, 999), (111, 112))]) fails Unroutable {
    position: 0,
    obstacle: :unknown_destination,
  }

  expect expanded([], [each((217, 221), (111, 127))]) fails Unroutable {
    position: 0,
    obstacle: :tie_line_port,
  }
}

test "a salvo can't name a destination twice" {
  expect expanded([], [(111, 121), (111, 122), each((111, 121), (112, 121))]) fails Unroutable {
    position: 2,
    obstacle: :repeated_destination,
  }
}
