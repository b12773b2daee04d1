// Finds how much of an answer is right, by the program with full credit that it's nearest to.
//
// There may be thousands of those, so they aren't tried one by one. Starts of a program that have
// placed the same statements can go on in the same ways, so only the best of them is carried on.
import bitset { BitSet }
import ./counting { Block }
import ./outline { Shape }
import ./solution { Solution }

// Every program that gets full credit.
pub type RightOrders { shapes: List<Shape>, wordings: List<Size>, blocks: Map<Size?, Block> }

// Returns none if there are too many to search.
pub fn RightOrders.of(solution: Solution) -> RightOrders? {
  if counting.count_answers(solution) == :over_cap { return none }
  RightOrders {
    shapes: solution.steps.map(step => step.shape),
    wordings: solution.wordings,
    blocks: counting.blocks(solution),
  }
}

// The most of the written lines that come in the same order in any one right program. Copies of a
// line are alike, and an invented letter is none.
pub fn RightOrders.most_kept(self, written: [Size?]) -> Size {
  answer = written.filter_map(line => @wordings[try line])
  @after_block(@blocks[none], answer, List.filled(answer.size + 1, 0))[answer.size]
}

// At position n, the most of the answer's first n lines that the program so far can have in order.
type Kept = List<Size>

fn RightOrders.after_block(self, block: Block, answer: [Size], take before: Kept) -> Kept {
  var starts = Map.of_pairs([(List<u64>(), before)])
  for _ in block.lines {
    var longer = Map<List<u64>, Kept>()
    for words, kept in starts {
      placed = BitSet.of_words(words)
      for statement, first in block.lines {
        if not block.can_place(statement, placed) { continue }
        var next = copy placed
        next.add(statement)
        after = @after_statement(first, answer, copy kept)
        edit best = longer.get_or_insert(next.key(), after)
        for n, count in after { best[n] = max(best[n], count) }
      }
    }

    starts = longer
  }

  [finished] = starts.values() else panic("every order ends with all of the statements placed")
  finished
}

// A statement's branches stay in order, each with its own block.
fn RightOrders.after_statement(self, first: Size, answer: [Size], take before: Kept) -> Kept {
  var kept = before, line = first
  end = outline.statement_end(@shapes, first)
  while line < end {
    kept = after_line(@wordings[line], answer, kept)
    if @shapes[line].role != :simple { kept = @after_block(@blocks[line], answer, kept) }
    line = outline.block_end(@shapes, line)
  }

  kept
}

// One row of the usual table for a longest common subsequence.
fn after_line(wording: Size, answer: [Size], before: [Size]) -> Kept {
  var after = List.filled(before.size, Size(0))
  for n, written in answer {
    after[n + 1] = if written == wording { before[n] + 1 } else { max(before[n + 1], after[n]) }
  }

  after
}
