# For scripts that use the package as its users do, from a new program outside the project. Proving
# the project isn't enough: a program proves the claims that it rests on again, by stricter rules.

package=$PWD
work=$(mktemp -d)
trap 'rm -rf "$work"' EXIT

# Runs a command, which has to succeed and report nothing as unproved.
passes() {
  if ! "$@" > "$work/log" 2>&1 || grep -q 'not proved' "$work/log"; then
    echo "failed: $*"
    cat "$work/log"
    exit 1
  fi
}

# Makes an empty program, goes to its folder, and adds the package as README.md says. Given a
# package's folder and its name, it adds that one instead.
new_program() {
  cd "$work"
  rm -rf program
  passes stet new program tool
  cd program
  rm -r src/* test/*
  passes stet add "${1:-$package}" "${2:-local/whoheld}"
}

# Prints a file as a user would write it. The programs in this project write `import whoheld`, so
# that they're checked along with it, and `import ./meter` for the package that's built on it.
as_imported() {
  sed 's|^import whoheld|import local/whoheld|; s|^import \./meter|import local/meter|' "$1"
}

# Proves and releases the program in a file, and runs it, with its output in $work/printed. Any
# arguments after the file are for `stet prove`.
ships() {
  echo "${1##*/}"
  rm -rf out proofs  # A new program has no saved proofs.
  as_imported "$1" > src/main.stet
  shift
  passes stet prove "$@"
  passes stet release
  out/main > "$work/printed"
}

# The last program has to have printed just what's on standard input.
printed() {
  diff - "$work/printed"
}

# Prints a module as a user would write it, under `must not panic`. No file here can have that line
# itself, since inside this project it would cover the whole package.
never_panicking() {
  echo "must not panic"
  as_imported "$1"
}

# Ships importers/NAME.stet, which has to print importers/NAME.out. The modules that it imports from
# never_panic/ go under `must not panic`, and a folder NAME/ is a layout that it has saved. Any
# arguments after NAME are for `stet prove`.
ships_importer() {
  importer=$package/importers/$1
  shift
  rm -rf src/never_panic saved
  for module in $(sed -n 's|^import \./\(never_panic/\)|\1|p' "$importer.stet"); do
    mkdir -p src/never_panic
    never_panicking "$package/importers/$module.stet" > "src/$module.stet"
  done
  if [ -d "$importer" ]; then cp -r "$importer" saved; fi
  ships "$importer.stet" "$@"
  printed < "$importer.out"
}

# Makes an empty package named meter, goes to its folder, and adds this one as README.md says.
new_package() {
  cd "$work"
  passes stet new meter package empty
  cd meter
  passes stet add "$package" local/whoheld
}

# Publishes meter, with the source in a file.
publishes() {
  echo "${1##*/}"
  rm -rf "$work/site" proofs
  { echo "pub module"; as_imported "$1"; } > meter.stet
  passes stet publish "$work/site" meter 1.0.0
}

# Prints the name and parameters of each of a type's public methods, after a prefix.
methods() {
  sed -nE "s/^pub (simd |inline )*fn $1\.([a-z0-9_]+)\(([^)]*).*/$2\2(\3)/p" \
    "$package"/whoheld.stet "$package"/core/*.stet
}

# Prints a call of each public method, on the variables `tracker` and `statement`. The calls come
# from the signatures, so one that's added later is either covered or fails to compile.
calls() {
  {
    methods Tracker tracker.
    methods Statement statement.
  } | sed -E '
    /^tracker\.new\(/d
    s/\((edit )?self(, )?/(/
    s/group: Str/"web"/
    s/owner: Str/"cache"/
    s/amount: Amount/0/
    s/unit: Unit/1000/
    s/changes: \[Change\]/[:gain("web", "cache", 30)]/
    s/next: Statement/next/
    s/(, )?time: Moment\? = none//' > "$work/calls"
  grep -q '^tracker\.gain(' "$work/calls"
  grep -q '^statement\.join(' "$work/calls"
  cat "$work/calls"
}

# Prints a module whose one function, `run`, makes the calls on standard input, and no others.
module_calling() {
  cat <<END
import whoheld { NotAdjacent, Refusal, Statement, Tracker }

pub fn run(edit tracker: Tracker, edit statement: Statement, next: Statement)
    fails Refusal | NotAdjacent {
$(sed 's/^/  _ = /')
}
END
}

# Prints the calls that code under `must not panic` can make, which is all but the accepted limits.
calls_that_never_panic() {
  calls > "$work/any"
  grep -Ev '^tracker\.(gain|release|apply|close_period|shares_at_(group_)?peak|statement_so_far)\(' \
    "$work/any"
}

# Prints a program that calls `run` in a module that was made by `module_calling`, given its path,
# and then prints an expression, which is the total by default. It has to update its tracker, since
# `must not panic` accepts more in a program that never does.
program_running() {
  cat <<END
import whoheld { Tracker }
import $1 as calling

fn main() {
  var tracker = Tracker()
  tracker.gain("web", "cache", 30)
  tracker.release("web", "cache", 10)
  tracker.apply([:gain("jobs", "backup", 50)])
  var statement = tracker.close_period()
  calling.run(edit tracker, edit statement, tracker.statement_so_far())
  Console.print("{${2:-tracker.total}}")
}
END
}

# Publishes a meter that makes every call under a `must` line. Given a file, it has that file's
# functions too.
publishes_every_call() {
  calls > "$work/all"
  {
    echo "must only panic explicitly"
    module_calling < "$work/all"
    if [ $# -gt 0 ]; then grep -v '^import' "$1"; fi
  } > "$work/every_call.stet"
  new_package
  publishes "$work/every_call.stet"
}

# Ships a new program that adds both packages and runs meter. Any argument is what it then prints.
ships_with_meter() {
  program_running local/meter "$@" > "$work/with_meter.stet"
  new_program
  passes stet add "$work/meter" local/meter
  ships "$work/with_meter.stet"
}
