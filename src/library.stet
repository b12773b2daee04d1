// The parts of Python's library that a solution may use, and what each does with its arguments.
// A method's receiver counts as its first argument. Solutions have no classes, so a method's name
// says enough, even when the receiver's type is unknown.

// All that the analysis knows of one function or method.
pub data Routine { behavior: Behavior, traits: List<Trait> }

pub fn Routine.has(self, wanted: Trait) -> Bool { @traits.has(wanted) }

// What a call changes, and what it gives.
pub type Behavior =
  | compute              // gives a number, a string or a truth value
  | test_type            // isinstance
  | talk                 // prints or reads input
  | stop                 // ends the program
  | seed                 // seeds the random generator
  | exception            // gives an error, which shows its arguments as they are when it's printed
  | collect              // gives a new container of its arguments' items
  | collect_loop         // the same, but of a dict it takes only the keys, as a loop does
  | duplicate            // like `collect`, but a dict's copy is a dict
  | collect_pairs        // dict
  | add_up               // sum, which joins lists if it's given one to start from
  | extreme              // gives one of its arguments, or one of their items
  | fetch                // gives an item of its first argument, or a default
  | advance              // the same, and its first argument has to be an iterator
  | view(Yield)          // gives a live view of its arguments
  | iterate(Yield)       // gives an iterator over its arguments
  | remove               // takes items out of its first argument, and gives what `fetch` does
  | reorder              // moves its first argument's items
  | store(key_at: Size)  // stores its other arguments in the first, and one may be a key
  | merge                // stores its other arguments' items in the first

pub fn Behavior.changes_first_argument(self) -> Bool {
  self is :remove | :reorder | :store(_) | :merge
}

// What a loop over a view or an iterator gives.
pub type Yield =
  | elements   // what a loop over the arguments would
  | values     // a dict's values
  | entries    // pairs of a dict's key and its value
  | numbered   // pairs of a number and an element
  | zipped     // tuples of an element from each argument
  | converted  // what the first argument, a function that only computes, makes of the elements

// What else is true of a call.
pub type Trait =
  | by_key            // can't show the order of the keys of the dict that it looks in
  | drains_generator  // uses up a generator before it returns, if that's its only argument
  | takes_key         // calls the function that's passed as `key` before it returns
  | takes_star        // may be given `*items`
  | random            // uses the random generator

fn by_name(groups: [(Behavior, List<Trait>, Str)]) -> Map<Text, Routine> {
  var routines = Map<Text, Routine>()
  for (behavior, traits, names) in groups {
    for name in names.words() { routines[name] = Routine { behavior, traits } }
  }

  routines
}

const functions = by_name([
  (:compute, [], "abs bin bool chr float format hex int oct ord pow range repr round str"),
  (:compute, [:drains_generator], "all any"),
  (:compute, [:by_key], "len"),
  (:test_type, [], "isinstance"),
  (:talk, [], "input"),
  (:talk, [:takes_star], "print"),
  (:stop, [], "exit quit sys.exit"),
  (:exception, [], "Exception IndexError KeyError RuntimeError TypeError ValueError"),
  (:exception, [], "ZeroDivisionError"),
  (:collect, [], "divmod frozenset"),
  (:collect_loop, [:drains_generator], "list set tuple"),
  (:collect_loop, [:drains_generator, :takes_key], "sorted"),
  (:collect_pairs, [:drains_generator], "dict"),
  (:add_up, [:drains_generator], "sum"),
  (:extreme, [:drains_generator, :takes_key], "max min"),
  (:advance, [], "next"),
  (:iterate(:elements), [], "iter reversed"),
  (:iterate(:numbered), [], "enumerate"),
  (:iterate(:zipped), [], "zip"),
  (:iterate(:converted), [], "map"),

  (:compute, [], "math.acos math.asin math.atan math.atan2 math.ceil math.comb math.cos"),
  (:compute, [], "math.degrees math.dist math.exp math.fabs math.factorial math.floor math.fsum"),
  (:compute, [], "math.gcd math.hypot math.isclose math.isqrt math.lcm math.log math.log10"),
  (:compute, [], "math.log2 math.perm math.pow math.radians math.sin math.sqrt math.tan"),
  (:compute, [], "math.trunc"),

  (:compute, [:random], "random.randint random.random random.randrange random.uniform"),
  (:collect, [:random], "random.choices random.sample"),
  (:fetch, [:random], "random.choice"),
  (:reorder, [:random], "random.shuffle"),
  (:seed, [:random], "random.seed"),
])

const methods = by_name([
  (:compute, [], "capitalize casefold center count endswith find format index ljust lower lstrip"),
  (:compute, [], "removeprefix removesuffix replace rfind rindex rjust rstrip startswith strip"),
  (:compute, [], "swapcase title upper zfill is_integer isalnum isalpha isdecimal isdigit islower"),
  (:compute, [], "isnumeric isspace istitle isupper isdisjoint issubset issuperset"),
  (:compute, [:drains_generator], "join"),
  (:collect, [], "partition rpartition rsplit split splitlines"),
  (:collect, [], "difference intersection symmetric_difference union"),
  (:duplicate, [], "copy"),
  (:fetch, [:by_key], "get"),
  (:view(:elements), [], "keys"),
  (:view(:values), [], "values"),
  (:view(:entries), [], "items"),
  (:remove, [], "clear discard pop remove"),
  (:reorder, [], "reverse"),
  (:reorder, [:takes_key], "sort"),
  (:merge, [:drains_generator], "extend"),
  (:merge, [], "update"),

  // A dict only has `setdefault(key, value)`. The rest are taken to treat one in the same way, as
  // when a name could hold either a list or a dict.
  (:store(key_at: 1), [], "setdefault add append insert"),
])

// `name` has its module in front, as in "math.sqrt", unless it's built in.
pub fn function(name: Str) -> Routine? { functions.get(name) }

pub fn method(name: Str) -> Routine? { methods.get(name) }

pub fn is_module(name: Str) -> Bool { name is "math" | "random" | "string" | "sys" }

// Container types aren't here, since `list.sort(a)` would hide which object changes.
pub fn is_constant(name: Str) -> Bool {
  is_scalar_type(name)
    or name is "__name__" | "math.e" | "math.inf" | "math.pi" | "math.tau"
    or name is "string.ascii_letters" | "string.ascii_lowercase" | "string.ascii_uppercase"
    or name is "string.digits" | "string.punctuation" | "string.whitespace"
}

pub fn is_scalar_type(name: Str) -> Bool { name is "bool" | "float" | "int" | "str" }

pub fn is_type(name: Str) -> Bool {
  is_scalar_type(name) or name is "dict" | "frozenset" | "list" | "set" | "tuple"
}
