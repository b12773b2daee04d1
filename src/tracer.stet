// Works out what each line reads and changes, without running it. tracer_passes.stet has `trace`,
// which makes up to four passes. A pass sweeps over the lines until it learns nothing new. Only
// what a variable holds depends on their order, and no order that's accepted changes which
// assignments a line meets, so the answer holds for all of those.
part tracer_passes, tracer_expressions, tracer_calls, tracer_functions, tracer_variables
part tracer_scalars, tracer_items, tracer_checks

import ./effects { Effects, Item, Place, Scope, Variable }
import ./library { Routine, Yield }
import ./names { Names, assigned_by, scope_of }
import ./objects { Objects, Slot, Value, any_of }
import ./outline
import ./program { Program }
import ./syntax {
  Arguments, Comprehension, Exit, Expr, Function, Parameter, Statement, Unsupported, unsupported,
}

const max_chain = 300  // A chain such as `a + b + c` nests without any brackets.

// `effects` has an item for each line, which leaves out any block that the line opens.
// `object_names` has a name by which the solution changes each object.
pub data Trace { effects: List<Effects>, object_names: Map<Size, Text> }

// What a pass has learned so far. It only ever grows.
type Facts {
  objects: Objects = Objects(),
  object_names: Map<Size, Text> = Map(),
  from_strangers: Value = Set(),
  is_seeded: Bool = false,
  summaries: Map<Text, Summary> = Map(),
  arguments: Holdings = Map(),  // all that each parameter is given
  temporaries: Holdings = Map(),  // the same for the variables of comprehensions and lambdas
  top_level: Holdings = Map(),  // the top level's variables, as the functions see them
  after_loops: Map<Size, Holdings> = Map(),  // what each loop could leave in the variables it sets

  // Each of these serves one part, which declares it.
  dicts: DictFacts = DictFacts {},
  updates: UpdateFacts = UpdateFacts {},
}

type Tracer {
  names: Names,
  pass: Pass,
  facts: Facts = Facts {},
  next_id: Size = 0,
  line: Size = 0,
  scope: Scope = :file,
  holdings: Holdings = Map(),        // at the current line
  blocks: List<OpenBlock> = [],      // those that we're inside, outermost first
  temporaries: List<Variable> = [],  // the variables of the comprehensions that we're inside
  effects: Effects = Effects {},     // of the current line
}

// The key lists a line's objects in the order that the last sweep met them. In a loop that swaps
// two lists, that order differs from sweep to sweep, so one sweep more or fewer can show there.
fn Tracer.settle(edit self, program: Program) -> Trace {
  loop {
    known = copy @facts
    effects = @sweep(program)
    if @facts == known { return Trace { effects, object_names: known.object_names } }
  }
}

fn Tracer.sweep(edit self, program: Program) -> List<Effects> {
  @next_id = 0
  @holdings = Map()
  effects = List.filled_by(program.lines.size, line => @trace_line(program, line))
  @close_blocks(0)

  // A stranger can only call a function once the top level has finished.
  if @pass.has_strangers() {
    for variable in @holdings.keys() { @show_to_functions(variable) }
  }

  effects
}

// All sweeps of all passes have to ask for the same ids in the same order, whatever they know.
fn Tracer.new_id(edit self) -> Size {
  @next_id += 1
  @next_id
}

fn Tracer.trace_line(edit self, program: Program, line: Size) -> Effects {
  @line = line
  @scope = scope_of(program, line)
  statement = program.statements[line]
  @close_blocks(program.shapes[line].depth)
  if statement.role() != :simple { @open_block(is_loop: statement.role() == :repeat) }
  @run(statement) catch e {
    fail match e {
      Unsupported(problem) => program.refusal(line, problem.reason)
      TooDeep(_) => program.refusal(line, "the expression is nested too deeply")
    }
  }

  // Nothing can tell whether `total = 0` ran before a `return`, but it matters before a `break`.
  exits: List<Exit> = if sets_constants(statement) { [:iteration] } else { Exit.all }
  for exit in exits { @effects.reads.add(:reached(exit)) }
  if is_quiet_assignment(statement, @effects) { @effects.assignment = :quiet }
  effects = replace(edit @effects, Effects {})
  if @scope is :function(name) { @summary(name).effects.add(effects) }
  effects
}

fn sets_constants(statement: Statement) -> Bool {
  :assign(targets, value, _) = statement else return false
  targets.all(is_only_names) and is_literal(value)
}

fn is_only_names(target: Expr) -> Bool {
  target is :name(_) or (target is :sequence(targets) and targets.all(is_only_names))
}

fn is_literal(value: Expr) -> Bool {
  match value {
    :number(_) | :string(_) => true
    :computed(operands) => operands.is_empty()
    :sequence(items) | :collection(items) => items.all(is_literal)
    :mapping(entries) => entries.all(((key, item)) => is_literal(key) and is_literal(item))
    else => false
  }
}

fn Tracer.run(edit self, statement: Statement) {
  match statement {
    :assign(targets, value, annotations) => {
      for annotation in annotations { @read_type(annotation) }
      if targets is [:index(:name(name), key)] {
        @set_item(name, key, value)
      } else {
        for (target, assigned) in @evaluate_for(targets, value) { @assign(target, assigned) }
      }
    }
    :update(operator, target, value) => @update(operator, target, value)
    :delete(:index(container, key)) => @change_items(container, [key], Value())
    :delete(:slice(container, bounds)) => @change_items(container, bounds, Value())
    :delete(_) => fail unsupported("`del` can only remove an item, as in `del items[0]`")
    :evaluate(value) | :test(_, value) => { _ = @evaluate(value) }
    :for_each(target, source) => {
      looped = @evaluate(source)
      @assign(target, @facts.objects.elements_of(looped))
    }
    :leave(exit, values) => {
      result = @evaluate_all(values)
      if exit == :function and @scope is :function(name) { @summary(name).result.add_all(result) }
      @effects.changes.add(:reached(exit))
    }
    :otherwise => {}
    :use_module(module, name) => @import_name(module, name)
    :use_members(module, members) => for member in members { @import_name(module, member.name) }
    :define(function) => @define(function)
  }
}

// What each target gets. As in Python, all of `a, b = b, a` is read before any of it is assigned.
fn Tracer.evaluate_for(edit self, targets: [Expr], value: Expr) -> List<(Expr, Value)> {
  var pairs = List<(Expr, Value)>()

  // This keeps the two lists in `a, b = [], []` apart.
  if targets is [:sequence(parts)] and value is :sequence(values) and parts.size == values.size {
    for i, inner in values { pairs += @evaluate_for(parts[i..i + 1], inner) }
    return pairs
  }

  assigned = @evaluate(value)
  @facts.dicts.note_assignment(targets, value, assigned)
  targets.map(target => (target, assigned))
}

fn Tracer.assign(edit self, target: Expr, value: Value) {
  max_depth max_chain

  match target {
    :name(name) => @set(name, value)
    :sequence(targets) => {
      for i, inner in targets {
        @assign(inner, @facts.objects.items_of(value, [:keys, :position(i)]))
      }
    }
    :index(container, key) => @change_items(container, [key], value)
    :slice(container, bounds) => @change_items(container, bounds, @facts.objects.items_of(value))
    :attribute(_, name) => fail unsupported("the attribute `{name}` can't be followed")
    else => fail unsupported("only a name or an item can be assigned to")
  }
}

fn Tracer.set(edit self, name: Str, value: Value) {
  variable = @find(name) else panic("a name that's assigned to is in scope")
  if variable.scope is :expression(_) {
    @facts.temporaries.get_or_insert(variable, Value()).add_all(value)
  } else {
    @rebind(variable, value)
    @effects.changes.add(:variable(variable))
  }
}

// A dict holds its keys as well as its values.
fn Tracer.change_items(edit self, container: Expr, keys: [Expr], stored: Value) {
  changed = @evaluate(container, is_by_key: true)
  under = @evaluate_all(keys)
  @change(changed, root_name(container))
  @facts.objects.hold_under(changed, under, stored)
}

// `a += b` changes a list in place, but makes a new number or tuple, so it may do either.
fn Tracer.update(edit self, operator: Str, target: Expr, value: Expr) {
  current = @evaluate(target)
  operand = @evaluate(value)
  if works_on_containers(operator, has_number: value is :number(_)) {
    @facts.updates.found[@line] = current
    changed = @pass.changed_by_update(@line, current)
    @change(changed, root_name(target))
    @facts.objects.hold(changed, @merged_items(operand))
  }

  result = @operate(operator, current, operand, has_number: value is :number(_))
  @facts.updates.made.add_all(result)
  @assign(target, if target is :name(_) { current.union(result) } else { result })
}

fn Tracer.change(edit self, changed: Value, name: Str?) {
  for object in changed {
    @effects.changes.add(:object(object))
    @facts.objects.rearrange(object)
    if name is some(known) { _ = @facts.object_names.get_or_insert(object, known) }
  }
}

// The variable that an expression such as `grid[row]` looks inside.
fn root_name(value: Expr) -> Text? {
  match value {
    :name(name) => name
    :index(container, _) => root_name(container)
    else => none
  }
}
