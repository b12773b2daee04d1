// A called function's `assert` or `raise` doesn't tie two assignments to plain names together,
// since it doesn't matter which error ends the program. What's printed before then does.
part of tracer

fn is_quiet_assignment(statement: Statement, effects: Effects) -> Bool {
  :assign(targets, _, _) = statement else return false
  targets.all(is_only_names) and not effects.changes.has(:console)
}

// `b = 1 / n` may rely on an `a = checked(n)` above it. It may fail in that line's place, but not
// ahead of what's printed before it, so it stays below the last line to print before the check.
fn keep_output_before_checks(program: Program, edit effects: List<Effects>) {
  var last_to_print = Map<Scope, Size>(), printed_by_check = Map<Size?, Size>()
  for line in 0..effects.size {
    if effects[line].changes.has(:console) { last_to_print[scope_of(program, line)] = line }
    if effects[line].assignment != :quiet or sets_constants(program.statements[line]) { continue }

    block = outline.anchor(program.shapes, line)
    if effects[line].changes.has(:reached(:error)) {
      printed_by_check[block] = last_to_print.get(scope_of(program, line)) else continue
    } else if printed_by_check.get(block) is some(printer) {
      effects[printer].changes.add(:output_of(printer))
      effects[line].reads.add(:output_of(printer))
    }
  }
}
