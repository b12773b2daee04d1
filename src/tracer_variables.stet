// What each variable could hold at the current line. An assignment replaces that for the rest of
// its block. After the block, which may have been skipped or cut short, it could hold any value
// that it had before or inside it.
part of tracer

type Holdings = Map<Variable, Value>

// A block that the current line is inside. `replaced` has all that its assignments have taken out
// of each variable so far.
type OpenBlock { header: Size, is_loop: Bool, replaced: Holdings = Map() }

fn Tracer.held_by(self, variable: Variable) -> Value {
  held = if variable.scope == @scope {
    @holdings.get(variable)
  } else if variable.scope == :file {
    @facts.top_level.get(variable)
  } else {
    @facts.temporaries.get(variable)
  }

  held else Value()
}

// A function sees the top level's variables as they are at any of the calls, like its parameters.
fn Tracer.show_to_functions(edit self, variable: Variable) {
  if variable.scope == :file and @holdings.get(variable) is some(held) {
    @facts.top_level.get_or_insert(variable, Value()).add_all(held)
  }
}

fn Tracer.rebind(edit self, variable: Variable, take value: Value) {
  earlier = replace(edit @holdings.get_or_insert(variable, Value()), value)
  if edit @blocks.last() is some(block) {
    block.replaced.get_or_insert(variable, Value()).add_all(earlier)
  }
}

// The header counts as part of its block, and a loop's also meets what an earlier round left.
fn Tracer.open_block(edit self, is_loop: Bool) {
  @blocks.push(OpenBlock { header: @line, is_loop })
  for variable, left in @facts.after_loops.get(@line) else return {
    @holdings.get_or_insert(variable, Value()).add_all(left)
  }
}

// Leaves the blocks that a line at this depth is outside.
fn Tracer.close_blocks(edit self, depth: Size) {
  while @blocks.size > depth and @blocks.pop() is some(block) {
    for variable, earlier in block.replaced {
      held = earlier.union(@holdings[variable])
      if block.is_loop {
        @facts.after_loops.get_or_insert(block.header, Map())[variable] = held
      }

      @rebind(variable, held)
    }
  }
}
