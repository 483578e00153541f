// Short views of a report's pairs and exceptions, for tests to compare with what they expect.
import budget_rollup { Exception, Pair }

// The positions of each pair's transfer out and transfer in.
pub fn positions(pairs: [Pair]) -> List<(Int, Int)> {
  pairs.map(pair => (pair.out_position, pair.in_position))
}

// Each exception's funds and problem, and the positions of its lines.
pub fn described(exceptions: [Exception]) -> List<Text> {
  exceptions.map(exception => {
    sides = "out {exception.transfers_out.keys()}, in {exception.transfers_in.keys()}"
    "{exception.from} to {exception.to}: {exception.problem().name}, {sides}"
  })
}
