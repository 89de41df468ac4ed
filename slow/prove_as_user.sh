#!/bin/sh
# A user's release proves each `proved require` of this package again, for the user's own types. So
# this proves a program that explains and skips tests of floats and Sets, for which the rules about
# Ints don't all hold. Run it from the package's folder. It takes about three minutes.
set -e
package=$PWD
scratch=$(mktemp -d)
trap 'rm -rf "$scratch"' EXIT
stet new "$scratch/user" tool empty >/dev/null
cd "$scratch/user"
stet add "$package" local/conformance
cat >src/main.stet <<'END'
import local/conformance

fn main() {
  floats = conformance.explore_by_equality(0, [1.0, 2.0], (s, i) => ((s + 1) % 3, F64(s) * i))
  explanation = floats.explain_by_equality(floats.suite(0, 1000), [[7.0]])
  Console.print("{explanation} {explanation.follow_up(1000).tests.size}")

  sets = conformance.explore_by_equality(0, [1, 2], (s, i) => ((s + 1) % 3, Set.of([s, i])))
  more = sets.explain_by_equality(sets.suite(0, 1000), [[Set.of([9])]]).follow_up(1000)
  Console.print("{more.tests.size}")

  left = floats.remaining_suite_by_equality(1, 1000, floats.suite(0, 1000).tests)
  Console.print("{left.tests.size} {sets.remaining_suite(1, 1000, more.tests).tests.size}")
}
END
stet prove
