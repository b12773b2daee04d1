// A called function's `assert` or `raise` doesn't tie two assignments to plain names together,
// since it doesn't matter which error ends the program. What's printed before then does.
part of tracer

fn is_quiet_assignment(statement: Statement, effects: Effects) -> Bool {
  :assign(targets, _, _) = statement else return false
  targets.all(is_only_names) and not effects.changes.has(:console)
}

// `b = 1 / n` may rely on an `a = checked(n)` above it. It may fail in that line's place, but not
// ahead of what's printed before it, so it stays below the last line to print before the check.
fn keep_output_before_checks(program: Program, names: Names, edit effects: List<Effects>) {
  cannot_fail = safe_arithmetic(program, names, effects)
  var last_to_print = Map<Scope, Size>(), printed_by_check = Map<Size?, Size>()
  for line in 0..effects.size {
    if effects[line].changes.has(:console) { last_to_print[scope_of(program, line)] = line }
    if effects[line].assignment != :quiet or sets_constants(program.statements[line]) { continue }

    block = outline.anchor(program.shapes, line)
    if effects[line].changes.has(:reached(:error)) {
      printed_by_check[block] = last_to_print.get(scope_of(program, line)) else continue
    } else if not cannot_fail.has(line) and printed_by_check.get(block) is some(printer) {
      effects[printer].changes.add(:output_of(printer))
      effects[line].reads.add(:output_of(printer))
    }
  }
}

// The lines such as `edge = 4 * w`, whose names were last given a whole number in the same block.
fn safe_arithmetic(program: Program, names: Names, effects: [Effects]) -> Set<Size> {
  var found = Set<Size>(), whole_in_block = Map<Place, Size?>()
  for line, statement in program.statements {
    (scope, block) = (scope_of(program, line), outline.anchor(program.shapes, line))
    var gives_whole = false
    if statement is :assign([:name(_)], value, _) {
      is_safe = arithmetic_operands(value) is some(operands)
        and operands.all(
          name => whole_in_block.get(:variable(Variable { scope, name })) == some(block)
        )
      if is_safe { found.add(line) }
      gives_whole = is_safe or calls_int_or_len(value, names, scope)
    }

    for place in effects[line].changes {
      if gives_whole {
        whole_in_block[place] = block
      } else {
        _ = whole_in_block.swap_remove(place)
      }
    }
  }

  found
}

// The names in a value, if it only adds, subtracts and multiplies names and whole numbers.
fn arithmetic_operands(value: Expr) -> List<Text>? {
  match value {
    :name(name) => [name]
    :number(written) if written.to_int() is not none => []
    :binary("+" | "-" | "*", left, right) =>
      (try arithmetic_operands(left)) + (try arithmetic_operands(right))
    else => none
  }
}

fn calls_int_or_len(value: Expr, names: Names, scope: Scope) -> Bool {
  value is :call(:name(name), _) and name is "int" | "len" and names.find(scope, name) is none
}
