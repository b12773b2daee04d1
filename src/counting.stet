// Counts the different programs that get full credit.
import bitset { BitSet }
import ./lists { range_of }
import ./matching
import ./ordering
import ./solution { Solution }

// Past this, the exact number tells a teacher nothing more, and may take very long to find.
pub const cap = 10_000

pub type Count = exactly(Int) | over_cap

pub fn Count.text(self) -> Text {
  match self {
    :exactly(count) => count.with_commas()
    :over_cap => "over {cap.with_commas()}"
  }
}

// Blocks are rearranged independently, so their counts multiply.
pub fn count_answers(solution: Solution) -> Count {
  var total = 1
  for _, block in blocks(solution) {
    total *= count_orders(block) else return :over_cap
    if total > cap { return :over_cap }
  }

  :exactly(total)
}

// For each statement of a block, its first line, and the earlier statements that it has to follow.
pub data Block { lines: List<Size>, needs: List<BitSet> }

pub fn Block.can_place(self, statement: Size, placed: BitSet) -> Bool {
  not placed.has(statement) and placed.has_all(@needs[statement])
}

// Each block by its header, which is none for the top level.
pub fn blocks(solution: Solution) -> Map<Size?, Block> {
  steps = solution.steps
  contents = matching.contents(solution)
  firsts = range_of(steps.size).filter(line => not steps[line].shape.continues())
  var found = Map<Size?, Block>()
  for header, lines in firsts.group_by(line => steps[line].anchor) {
    needs = List.filled_by(lines.size, later => {
      // Swapping two copies of a statement doesn't make a different program.
      BitSet.of(range_of(later).filter(earlier => {
        ordering.must_stay_in_order(steps[lines[earlier]], steps[lines[later]])
          or contents[lines[earlier]] == contents[lines[later]]
      }))
    })

    found[header] = Block { lines, needs }
  }

  found
}

// Places one statement at a time, and keeps the number of ways to reach each set of placed ones.
// Every such start can be finished, so once there are more starts than the cap, this returns none.
fn count_orders(block: Block) -> Int? {
  var ways = Map.of_pairs([(List<u64>(), 1)])
  for _ in block.lines {
    var longer = Map<List<u64>, Int>(), starts = 0
    for words, count in ways {
      placed = BitSet.of_words(words)
      for statement in 0..block.lines.size {
        if not block.can_place(statement, placed) { continue }
        var next = copy placed
        next.add(statement)
        longer.get_or_insert(next.key(), 0) += count
        starts += count
        if starts > cap { return none }
      }
    }

    ways = longer
  }

  ways.values().sum()
}
