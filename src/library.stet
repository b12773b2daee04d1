// The parts of Python's library that a solution may use, and what each does with its arguments.
// A method's receiver counts as its first argument. Solutions have no classes, so a method's name
// says enough, even when the receiver's type is unknown.

pub type Behavior =
  | compute        // gives a number, a string or a truth value
  | test_type      // isinstance
  | talk           // prints or reads input
  | stop           // ends the program
  | seed           // seeds the random generator
  | collect        // gives a new container of its arguments' items
  | collect_pairs  // dict
  | add_up         // sum, which joins lists if it's given one to start from
  | extreme        // gives one of its arguments, or one of their items
  | fetch          // gives an item of its first argument, or a default
  | view           // gives a live view of its arguments' items
  | view_pairs     // the same, of pairs
  | iterate        // gives an iterator over its arguments' items
  | iterate_pairs  // the same, of tuples
  | convert_each   // map
  | remove         // changes its first argument, and then acts as `fetch`
  | insert         // the same, and stores its other arguments
  | merge          // changes its first argument, and stores the others' items

fn by_name(groups: [(Behavior, Str)]) -> Map<Text, Behavior> {
  var behaviors = Map<Text, Behavior>()
  for (behavior, names) in groups {
    for name in names.words() { behaviors[name] = behavior }
  }

  behaviors
}

const functions = by_name([
  (:compute, "abs all any bin bool chr float format hex int len oct ord pow range repr round str"),
  (:test_type, "isinstance"),
  (:talk, "input print"),
  (:stop, "exit quit sys.exit"),
  (:collect, "divmod frozenset list set sorted tuple"),
  (:collect_pairs, "dict"),
  (:add_up, "sum"),
  (:extreme, "max min"),
  (:fetch, "next"),
  (:iterate, "iter reversed"),
  (:iterate_pairs, "enumerate zip"),
  (:convert_each, "map"),

  // An exception's message shows its arguments as they are when it's printed.
  (:view, "Exception IndexError KeyError RuntimeError TypeError ValueError ZeroDivisionError"),
  (:compute, "math.acos math.asin math.atan math.atan2 math.ceil math.comb math.cos math.degrees"),
  (:compute, "math.dist math.exp math.fabs math.factorial math.floor math.fsum math.gcd"),
  (:compute, "math.hypot math.isclose math.isqrt math.lcm math.log math.log10 math.log2 math.perm"),
  (:compute, "math.pow math.radians math.sin math.sqrt math.tan math.trunc"),
  (:compute, "random.randint random.random random.randrange random.uniform"),
  (:collect, "random.choices random.sample"),
  (:fetch, "random.choice"),
  (:remove, "random.shuffle"),
  (:seed, "random.seed"),
])

const methods = by_name([
  (:compute, "capitalize casefold center count endswith find format index join ljust lower lstrip"),
  (:compute, "removeprefix removesuffix replace rfind rindex rjust rstrip startswith strip"),
  (:compute, "swapcase title upper zfill is_integer isalnum isalpha isdecimal isdigit islower"),
  (:compute, "isnumeric isspace istitle isupper isdisjoint issubset issuperset"),
  (:collect, "partition rpartition rsplit split splitlines"),
  (:collect, "copy difference intersection symmetric_difference union"),
  (:fetch, "get"),
  (:view, "keys values"),
  (:view_pairs, "items"),
  (:remove, "clear discard pop remove reverse sort"),
  (:insert, "add append insert setdefault"),
  (:merge, "extend update"),
])

// `name` has its module in front, as in "math.sqrt", unless it's built in.
pub fn function(name: Str) -> Behavior? { functions.get(name) }

pub fn method(name: Str) -> Behavior? { methods.get(name) }

pub fn is_module(name: Str) -> Bool { name is "math" | "random" | "string" | "sys" }

// Container types aren't here, since `list.sort(a)` would hide which object changes.
pub fn is_constant(name: Str) -> Bool {
  is_scalar_type(name)
    or name is "__name__" | "math.e" | "math.inf" | "math.pi" | "math.tau"
    or name is "string.ascii_letters" | "string.ascii_lowercase" | "string.ascii_uppercase"
    or name is "string.digits" | "string.punctuation" | "string.whitespace"
}

pub fn is_scalar_type(name: Str) -> Bool { name is "bool" | "float" | "int" | "str" }

pub fn is_type(name: Str) -> Bool {
  is_scalar_type(name) or name is "dict" | "frozenset" | "list" | "set" | "tuple"
}

pub fn is_exception(name: Str) -> Bool { function(name) == :view }

pub fn is_random(name: Str) -> Bool { name.starts_with("random.") }

// These call the function that's passed as `key` before they return.
pub fn takes_key(name: Str) -> Bool { name is "max" | "min" | "sort" | "sorted" }

// Given a dict, these collect only its keys.
pub fn loops_over_argument(name: Str) -> Bool { name is "list" | "set" | "sorted" | "tuple" }

// These are finished with a generator when they return, if it's their only argument.
pub fn drains_generator(name: Str) -> Bool {
  name is "all" | "any" | "dict" | "extend" | "join" | "list" | "max" | "min" | "set" | "sorted"
    or name is "sum" | "tuple"
}
