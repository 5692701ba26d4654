#!/bin/sh
# A program that imports the package proves its inner preconditions again, and that can fail even
# when the package's own proofs pass. This runs each of README.md's examples, and then runs and
# proves a program that both hides and renames.
set -eu

package=$(cd "$(dirname "$0")/.." && pwd)
program=$(mktemp -d)
trap 'rm -rf "$program"' EXIT

stet new "$program/app" tool empty
cd "$program/app"
stet add "$package" local/bisim

# Prints the README's code block that's in this language and has this number.
block() {
  awk -v fence="\`\`\`$1" -v wanted="$2" '
    /^```/ { is_inside = $0 == fence && ++count == wanted; next }
    is_inside
  ' "$package/README.md"
}

for number in $(seq "$(grep -c '^```stet$' "$package/README.md")"); do
  block stet "$number" > src/main.stet
  stet run src/main.stet > "$program/printed"
  block text "$number" | diff - "$program/printed"
done

cat > src/main.stet <<'END'
import local/bisim { Graph, NameClash, minimize }

fn main() {
  orders = Graph<Text, Text>.of(List.filled(8, Text("open")), [
    (0, "pay", 1), (1, "ship", 2),
    (3, "pay", 4), (4, "log", 5), (5, "ship", 2),
    (6, "pay", 7), (7, "ship", 2), (7, "timeout", 2),
  ])

  minimized = minimize(orders, hiding: ["log", "timeout"])
  Console.print("{minimized.group_of}")

  if minimized.distinguish(6, 0) is some(test) {
    Console.print("{test}")
    Console.print("{test.is_passed_by(orders, 6)}")
  }

  generated = Graph<Text, Text>.of(List.filled(7, Text("s")), [
    (0, "e1", 1), (1, "e2", 2),
    (3, "e1", 4), (4, "e3", 5), (5, "e2", 6),
  ])

  readable = minimize(generated).renamed(Map.of_pairs([("e1", "pay"), ("e2", "ship")]))
  if readable.distinguish(0, 3) is some(test) {
    Console.print("{test}")
  }

  _ = minimized.renamed(Map.of_pairs([("timeout", "ship")])) catch NameClash { hidden } {
    Console.print("can't rename {hidden}")
  }
}
END

stet run src/main.stet > "$program/printed"
diff - "$program/printed" <<'END'
[0, 1, 2, 0, 1, 1, 3, 4]
after some "pay" (cannot "ship")
hiding: "log", "timeout"
true
after some "pay" (can "ship")
can't rename timeout
END

stet prove
