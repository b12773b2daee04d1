// Works out what each line reads and changes, without running it. It ignores the order of the
// lines, and goes over them until it learns nothing new, so its answer holds for every order.
part tracer_expressions, tracer_calls, tracer_functions, tracer_scalars, tracer_items, tracer_checks

import ./effects { Effects, Item, Place, Scope, Variable }
import ./library { Behavior }
import ./names { Names, assigned_by, scope_of }
import ./objects { Objects, Slot, Value, any_of }
import ./outline
import ./program { Program }
import ./syntax {
  Arguments, Comprehension, Exit, Expr, Function, Parameter, Statement, Unsupported, unsupported,
}

const max_chain = 300  // A chain such as `a + b + c` nests without any brackets.

// `effects` has an item for each line, which leaves out any block that the line opens.
// `object_names` has a name by which the solution changes each object.
pub data Trace { effects: List<Effects>, object_names: Map<Size, Text> }

// What has been learned so far. It only ever grows.
type Facts {
  objects: Objects = Objects(),
  values: Map<Variable, Value> = Map(),
  object_names: Map<Size, Text> = Map(),
  summaries: Map<Text, Summary> = Map(),
  annotated: Map<Variable, Value> = Map(),  // what each parameter's annotation says it holds
  made_by_updates: Value = Set(),
  from_strangers: Value = Set(),
  dicts: Value = Set(),  // the objects that could be one
  exposed: Value = Set(),  // those that a name gives to more than `[]`, `get`, `in` and `len`
  not_only_braces: Set<Variable> = Set(),  // those that get anything but their own dict in braces
  is_seeded: Bool = false,
}

// Who passes values to the functions.
type Callers =
  | this_file
  | anyone
  | evident(called: Set<Text>)  // this file, and strangers too for a function that it never calls

type Tracer {
  names: Names,
  callers: Callers,
  scalars: Scalars = Map(),
  facts: Facts = Facts {},
  next_id: Size = 0,
  scope: Scope = :file,
  temporaries: List<Variable> = [],  // the variables of the comprehensions that we're inside
  effects: Effects = Effects {},     // of the current line
}

// A function's lines have to work whoever calls it, apart from updates of its `scalars`. The other
// lines only meet the values that the file makes, and knowing that ties fewer of them together.
pub fn trace(program: Program, names: Names) -> Trace {
  scalars = find_scalars(program, names)
  var found = Tracer { names, callers: :anyone, scalars }.settle(program)
  closed = Tracer { names, callers: :this_file, scalars }.settle(program)
  for line, effects in closed.effects {
    if scope_of(program, line) == :file { found.effects[line] = effects }
  }

  keep_output_before_checks(program, names, edit found.effects)
  found
}

fn Tracer.settle(edit self, program: Program) -> Trace {
  loop {
    known = copy @facts
    effects = @trace_lines(program)
    if @facts == known { return Trace { effects, object_names: known.object_names } }
  }
}

fn Tracer.trace_lines(edit self, program: Program) -> List<Effects> {
  @next_id = 0
  List.filled_by(program.lines.size, line => @trace_line(program, line))
}

// Every pass has to ask for the same ids in the same order, whatever it knows so far.
fn Tracer.new_id(edit self) -> Size {
  @next_id += 1
  @next_id
}

fn Tracer.trace_line(edit self, program: Program, line: Size) -> Effects {
  @scope = scope_of(program, line)
  statement = program.statements[line]
  @run(statement) catch e {
    fail match e {
      Unsupported(problem) => program.refusal(line, problem.reason)
      TooDeep(_) => program.refusal(line, "the expression is nested too deeply")
    }
  }

  // Nothing can tell whether `total = 0` ran before a `return`, but it matters before a `break`.
  exits: List<Exit> = if sets_constants(statement) { [:iteration] } else { Exit.all }
  for exit in exits { @effects.reads.add(:reached(exit)) }
  if is_quiet_assignment(statement, @effects) { @effects.assignment = :quiet }
  effects = replace(edit @effects, Effects {})
  if @scope is :function(name) { @summary(name).effects.add(effects) }
  effects
}

fn sets_constants(statement: Statement) -> Bool {
  :assign(targets, value, _) = statement else return false
  targets.all(is_only_names) and is_literal(value)
}

fn is_only_names(target: Expr) -> Bool {
  target is :name(_) or (target is :sequence(targets) and targets.all(is_only_names))
}

fn is_literal(value: Expr) -> Bool {
  match value {
    :number(_) | :string(_) => true
    :computed(operands) => operands.is_empty()
    :sequence(items) | :collection(items) => items.all(is_literal)
    :mapping(entries) => entries.all(((key, item)) => is_literal(key) and is_literal(item))
    else => false
  }
}

fn Tracer.run(edit self, statement: Statement) {
  match statement {
    :assign(targets, value, annotations) => {
      for annotation in annotations { @read_type(annotation) }
      match targets {
        [:index(:name(name), key)] => @set_item(name, key, value)
        [target] => @assign_pairwise(target, value)
        else => @assign_each(targets, value)
      }
    }
    :update(operator, target, value) => @update(operator, target, value)
    :delete(:index(container, key)) => @change_items(container, [key], Value())
    :delete(:slice(container, bounds)) => @change_items(container, bounds, Value())
    :delete(_) => fail unsupported("`del` can only remove an item, as in `del items[0]`")
    :evaluate(value) | :test(_, value) => { _ = @evaluate(value) }
    :for_each(target, source) => {
      looped = @evaluate(source)
      @assign(target, @facts.objects.elements_of(looped))
    }
    :leave(exit, values) => {
      result = @evaluate_all(values)
      if exit == :function and @scope is :function(name) { @summary(name).result.add_all(result) }
      @effects.changes.add(:reached(exit))
    }
    :otherwise => {}
    :use_module(module, name) => @import_name(module, name)
    :use_members(module, members) => for member in members { @import_name(module, member.name) }
    :define(function) => @define(function)
  }
}

// This keeps the two lists in `a, b = [], []` apart.
fn Tracer.assign_pairwise(edit self, target: Expr, value: Expr) {
  if target is :sequence(targets) and value is :sequence(values) and targets.size == values.size {
    for i, inner in targets { @assign_pairwise(inner, values[i]) }
  } else {
    @assign_each([target], value)
  }
}

fn Tracer.assign_each(edit self, targets: [Expr], value: Expr) {
  assigned = @evaluate(value)
  is_own_dict = is_dict_in_braces(value) and targets.all(target => target is :name(_))
  for target in targets {
    if target is :name(name) {
      @set(name, assigned, is_own_dict)
    } else {
      @assign(target, assigned)
    }
  }
}

fn Tracer.assign(edit self, target: Expr, value: Value) {
  max_depth max_chain

  match target {
    :name(name) => @set(name, value)
    :sequence(targets) => {
      for i, inner in targets {
        @assign(inner, @facts.objects.items_of(value, [:keys, :position(i)]))
      }
    }
    :index(container, key) => @change_items(container, [key], value)
    :slice(container, bounds) => @change_items(container, bounds, @facts.objects.items_of(value))
    :attribute(_, name) => fail unsupported("the attribute `{name}` can't be followed")
    else => fail unsupported("only a name or an item can be assigned to")
  }
}

fn Tracer.set(edit self, name: Str, value: Value, is_own_dict: Bool = false) {
  variable = @find(name) else panic("a name that's assigned to is in scope")
  if not is_own_dict { @facts.not_only_braces.add(variable) }
  @facts.values.get_or_insert(variable, Value()).add_all(value)
  if variable.scope is not :expression(_) { @effects.changes.add(:variable(variable)) }
}

// A dict holds its keys as well as its values.
fn Tracer.change_items(edit self, container: Expr, keys: [Expr], stored: Value) {
  changed = @evaluate(container, is_by_key: true)
  held = @evaluate_all(keys).union(stored)
  @change(changed, root_name(container))
  @facts.objects.hold(changed, held)
}

// `a += b` changes a list in place, but makes a new number or tuple, so it may do either.
fn Tracer.update(edit self, operator: Str, target: Expr, value: Expr) {
  current = @evaluate(target)
  operand = @evaluate(value)
  if works_on_containers(operator, has_number: value is :number(_)) {
    changed = @changed_by_update(target, current)
    @change(changed, root_name(target))
    @facts.objects.hold(changed, @merged_items(operand))
  }

  result = @operate(operator, current, operand, has_number: value is :number(_))
  @facts.made_by_updates.add_all(result)
  @assign(target, result)
}

fn Tracer.change(edit self, changed: Value, name: Str?) {
  for object in changed {
    @effects.changes.add(:object(object))
    @facts.objects.rearrange(object)
    if name is some(known) { _ = @facts.object_names.get_or_insert(object, known) }
  }
}

// The variable that an expression such as `grid[row]` looks inside.
fn root_name(value: Expr) -> Text? {
  match value {
    :name(name) => name
    :index(container, _) => root_name(container)
    else => none
  }
}
