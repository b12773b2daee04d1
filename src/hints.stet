// Tells a student the most basic thing that's wrong with an order, without giving the answer away.
import ./effects { Effects, Place, is_excused }
import ./ordering { Mistake, Order }
import ./outline { Shape }
import ./solution { Solution }

// `labels` has the letter that the student wrote for each line of the solution.
pub data Attempt { solution: read Solution, order: read Order, labels: List<Text> }

pub fn Attempt.hint(self, mistake: Mistake) -> Text {
  if (@broken_layout() else @early_read()) is some(hint) { return hint }
  match mistake {
    :wrong_anchor(line) if @solution.steps[line].shape.continues() => {
      "Line {@labels[line]} follows the wrong branch."
    }
    :wrong_anchor(line) => "Line {@labels[line]} is in the wrong block."
    :flipped(earlier, later) => @flipped(earlier, later)
  }
}

fn Attempt.wanted_shapes(self) -> List<Shape> { @solution.steps.map(step => step.shape) }

fn Attempt.given_shapes(self) -> List<Shape> {
  @order.lines.map(line => @solution.steps[line].shape)
}

fn Attempt.broken_layout(self) -> Text? {
  flaw = try outline.first_flaw(@given_shapes())
  "Line {@labels[@order.lines[flaw.line]]} {flaw.kind.complaint}."
}

// A loop may rightly read a variable above where it's set, so only new cases of that count.
fn Attempt.early_read(self) -> Text? {
  if not @keeps_functions() { return none }
  usage = @solution.usage
  for position, line in @order.lines {
    for variable in usage[line].needs {
      is_set = @order.lines[..position].any(above => usage[above].sets(variable))
      if not is_set and usage[..line].any(above => above.sets(variable)) {
        return "{variable.name} is used before it has a value. Look at line {@labels[line]}."
      }
    }
  }

  none
}

// A name means another variable once its line moves into or out of a function.
fn Attempt.keeps_functions(self) -> Bool {
  (wanted, given) = (@wanted_shapes(), @given_shapes())
  for position, line in @order.lines {
    header = outline.definition_around(given, position).map(above => @order.lines[above])
    if header != outline.definition_around(wanted, line) { return false }
  }

  true
}

// The student put the statement `later` above the statement `earlier`.
fn Attempt.flipped(self, earlier: Size, later: Size) -> Text {
  (first, second) = (@solution.steps[earlier].effects, @solution.steps[later].effects)
  place = contested(first, second).min_by(rank) else panic("the two statements conflict")

  // Each of these names the line inside its statement that's to blame.
  second_reads = first.changes.has(place) and second.reads.has(place)
  first_reads = not second_reads and first.reads.has(place) and second.changes.has(place)
  late = @culprit(earlier, place, is_reading: first_reads)
  early = @culprit(later, place, is_reading: second_reads)

  subject = match place {
    :variable(variable) => variable.name
    :object(object) => "what's in {@solution.object_names.get(object) else "a list"}"
    :console => return "Lines {early} and {late} print or ask for input in the wrong order."
    :chance => return "Lines {early} and {late} use the random generator in the wrong order."
    :output_of(_) =>
      return "Line {early} could fail before line {late} has printed or asked for input."
    :reached(_) if second_reads =>
      return "Line {early} runs too early: line {late} may have to skip it."
    :reached(_) => return "Line {early} could skip line {late}, which has to run first."
  }

  if second_reads {
    return "Line {early} uses {subject} before line {late} has changed it."
  }

  if first_reads {
    return "Line {early} changes {subject} while line {late} still needs its old value."
  }

  "Line {late} overwrites {subject} after line {early} has set it."
}

fn contested(a: Effects, b: Effects) -> List<Place> {
  shared = a.changes.intersection(b.reads.union(b.changes)).union(b.changes.intersection(a.reads))
  shared.keys().filter(place => not is_excused(a, b, place))
}

// A hint about a variable is the easiest to act on.
table rank(place: Place) -> Int {
  :variable(_)  => 0
  :object(_)    => 1
  :console      => 2
  :chance       => 3
  :reached(_)   => 4
  :output_of(_) => 5
}

fn Attempt.culprit(self, statement: Size, place: Place, is_reading: Bool) -> Str {
  shapes = @wanted_shapes()
  for line in statement..outline.statement_end(shapes, statement) {
    effects = @solution.usage[line].effects
    is_to_blame = if is_reading { effects.reads.has(place) } else { effects.changes.has(place) }
    if not is_to_blame { continue }

    // The `break` of a loop inside the statement skips nothing outside it.
    is_jump = not is_reading and place == :reached(:iteration)
    if not is_jump or outline.loops_around(shapes, line)[0] < statement { return @labels[line] }
  }

  panic("a statement's effects come from its lines")
}
