# Maintaining whoheld
NOTES.md has the rules that must always hold, and README.md says which are proved and which are only
tested. [core/README.md](core/README.md) maps the code. A change has to pass `.ci/run`. After changing a
claim or a proof, run the scripts in slow/ too, from this folder.

## Where the checks are
| Place | What's there |
|-|-|
| whoheld.stet and core/ | Each call's claims are at its top. The lemmas are in proofs/ and core/proofs/. |
| proved.stet | The claims about a whole history, and the `must` line that covers the package. |
| whoheld.tests, tests/periods.tests, tests/units.tests | Cases as a user sees them. |
| tests/model.tests | A comparison with a model that copies every moment. |
| tests/comparison.tests | A comparison with tests/plain.tests, the package as it was before it was tuned. |
| tests/scale.tests, tests/memory.tests | The tests of time and memory. |
| test/scale_*.sh | The benchmarks' answers for large inputs, and the time limit on a year of `extend`. |

The model, the plain version, the spec functions and the claims in importers/ repeat things on purpose.
Don't merge one with the code that it checks.

## Which script guards which promise
An importer proves the package's claims again, by stricter rules, and only those that its own calls and
claims need. So `stet prove` here doesn't show that one can be shipped. These scripts do, each from a new
project outside this one.

| The promise | In test/ | In slow/ |
|-|-|-|
| README.md's examples run as shown. | ships_readme_examples.sh | |
| A program can be released, whichever calls it makes. | ships_program.sh | ships_each_call.sh |
| Its claims can rest on the package's. | ships_with_claims.sh | ships_with_no_cache.sh |
| Calls outside the accepted limits can be under `must not panic`. | ships_under_must_not_panic.sh | ships_each_call_under_must_not_panic.sh |
| A program that has saved the package's answers can still be released. | ships_with_saved_answers.sh | |
| A package that's built on this one can be published and added. | publishes_package.sh, publishes_every_call.sh | publishes_each_call.sh, publishes_with_claims.sh |

Their programs are in importers/, each with a .out file of what it has to print. importers/helpers.sh
writes those that make every call, or each one alone, from the public methods' signatures.

## What importers depend on
- A saved layout names the module that declares each of its types. So `Amount`, `Step`, `When`, `Peak`,
  `Change`, `Share`, `GroupPeak`, `Shortfall`, `GroupPart`, `InUnits` and `Unit` have to stay in their
  modules, and those have to keep their names. A type can move between the parts of one module.
- An importer's claims can use any `pub spec fn` of a public type, so those are part of the interface.
- An importer doesn't get proofs/found. If a proof only passes by a long search, give it a step.

## Benchmarks
Build one as in `stet build bench/day.stet -o tmp/day`, and run `tmp/day`.

| File | What it times |
|-|-|
| bench/day.stet | The busy server's day in README.md. |
| bench/main.stet | Each kind of call, for a number of owners that you give it. |
| bench/crowds.stet | Closing a period with two million shares, for a prefix of owners' names that you give it. |
| bench/units.stet | Reading two million shares in larger units. |
| bench/year.stet | A year of hours, kept as one running statement. |
