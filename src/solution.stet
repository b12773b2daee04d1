// A teacher's solution, with all that the analysis found out about it.
import ./effects { Effects, Place, Variable }
import ./lines { Line }
import ./names { Names, scope_of }
import ./ordering { Step, is_outline, shapes_of }
import ./outline { Shape }
import ./program { Program }
import ./tracer

pub type Solution {
  pub readonly task: Text,  // what the program should do, from the file's docstring
  pub readonly lines: List<Line>,
  pub readonly steps: List<Step>,
  pub readonly usage: List<Usage>,
  pub readonly wordings: List<Size>,  // a number for each line, which only its copies share
  pub readonly object_names: Map<Size, Text>,
}
  claim @lines.size > 0, @lines.size == @steps.size == @usage.size == @wordings.size
  claim is_outline(@steps)
  claim every line, step in @steps { step.shape.depth == @lines[line].depth }
  claim every a in 0..@lines.size {
    every b in 0..@lines.size { (@wordings[a] == @wordings[b]) == are_copies(self, a, b) }
  }
  // Nothing that a line reads or changes is lost on the way to the statements around it.
  claim every first, step in @steps {
    includes_its_lines(step.effects, shapes_of(@steps), @usage.map(line => line.effects), first)
  }
  // Only a line that opens no block is ever excused, and only as the analysis found.
  claim every line, step in @steps {
    step.effects.assignment is none
      or (step.shape.role == :simple
        and identical(step.effects.assignment, @usage[line].effects.assignment))
  }

// A `def` doesn't run its body, and a `break` may be no concern of a statement that holds its loop.
spec fn includes_its_lines(whole: Effects, shapes: [Shape], own: [Effects], first: Int) -> Bool {
  end = if shapes[first].role == :definition {
    first + 1
  } else {
    outline.end_of_statement(shapes, first)
  }

  shapes[first].continues() or every line in first..end { includes(whole, own[line]) }
}

spec fn includes(whole: Effects, inner: Effects) -> Bool {
  every place in inner.reads { whole.reads.has(place) }
    and every place in inner.changes { whole.changes.has(place) or place == :reached(:iteration) }
}

// Whether two lines are the same code at the same depth, however they're spaced.
pub spec fn are_copies(solution: Solution, a: Int, b: Int) -> Bool {
  solution.steps[a].shape == solution.steps[b].shape
    and solution.lines[a].has_tokens_of(solution.lines[b])
}

// What a line does by itself, without its block. `needs` lists the variables that it reads, and
// that another line of the same function, or of the file's top level, has to set first.
pub data Usage { effects: Effects, needs: List<Variable> }

pub fn Usage.sets(self, variable: Variable) -> Bool { @effects.changes.has(:variable(variable)) }

pub fn Solution.of(source: Str) -> Solution {
  program = Program.of(source)
  names = Names.of(program)
  trace = tracer.trace(program, names)
  usage = List.filled_by(program.lines.size, line => {
    scope = scope_of(program, line)
    needs = variables_in(trace.effects[line].reads)
      .filter(variable => variable.scope == scope and names.meaning(variable) != :parameter)
    Usage { effects: trace.effects[line], needs }
  })

  refuse_early_reads(program, usage)
  task = program.docstring_if_it_compiles()  // This comes last, since the other refusals say more.
  steps = List.filled_by(program.lines.size, line => Step {
    shape: program.shapes[line],
    anchor: outline.anchor(program.shapes, line),
    effects: statement_effects(program, trace.effects, line),
  })

  code =
    List.filled_by(program.lines.size, line => (program.shapes[line], program.lines[line].words()))
  prove identical(shapes_of(steps), program.shapes)
  prove every line in 0..usage.size { identical(usage[line].effects, trace.effects[line]) }
  Solution {
    task,
    lines: program.lines,
    steps,
    usage,
    wordings: number_copies(code),
    object_names: trace.object_names,
  }
}

// Gives each item the position of the first one that's equal to it.
fn number_copies(items: [(Shape, List<Text>)]) -> List<Size> {
  claim result.size == items.size
  claim every a in 0..items.size {
    every b in 0..items.size { (result[a] == result[b]) == (items[a] == items[b]) }
  }

  var firsts = Map<(Shape, List<Text>), Size>(), numbers = List<Size>()
  for at, item in items {
    invariant numbers.size == at
    invariant every done in 0..at { firsts.get(items[done]) == numbers[done] }
    invariant every key, first in firsts { first < at and key == items[first] }

    numbers.push(firsts.get_or_insert(item, at))
  }

  numbers
}

fn variables_in(places: Set<Place>) -> List<Variable> {
  places.filter_map(place => if place is :variable(variable) { variable } else { none })
}

// Otherwise the teacher's own mistake would get full credit.
fn refuse_early_reads(program: Program, usage: [Usage]) {
  for line, used in usage {
    for variable in used.needs {
      if usage[..line].any(above => above.sets(variable)) { continue }
      if is_set_in_earlier_round(program, usage, line, variable) { continue }
      fail program.refusal(line, "`{variable.name}` is used before it has a value")
    }
  }
}

// In a loop, a line further down may have run already.
fn is_set_in_earlier_round(
  program: Program,
  usage: [Usage],
  line: Size,
  variable: Variable,
) -> Bool {
  outermost = program.loops_around(line).last() else return false
  usage[line..outline.block_end(program.shapes, outermost)].any(
    below => below.sets(variable) and not below.needs.has(variable)
  )
}

// What running the whole statement that begins at `first` could do.
fn statement_effects(program: Program, own: [Effects], first: Size) -> Effects {
  claim includes_its_lines(result, program.shapes, own, first)
  claim result.assignment is none
    or (program.shapes[first].role == :simple
      and identical(result.assignment, own[first].assignment))

  if program.shapes[first].continues() { return Effects {} }
  if program.shapes[first].role == :definition {
    return Effects { ..own[first], assignment: none }  // Its body runs at a call.
  }

  var all = Effects {}
  if program.shapes[first].role == :simple { all.assignment = own[first].assignment }
  for line in first..outline.statement_end(program.shapes, first) {
    invariant every done in first..line { includes(all, own[done]) }

    var effects = copy own[line]

    // A `break` skips nothing that's outside its loop.
    if program.statements[line] is :leave(:iteration, _)
        and program.loops_around(line)[0] >= first {
      effects.changes.swap_remove(:reached(:iteration))
    }

    all.add(effects)
  }

  all
}
