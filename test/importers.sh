#!/bin/sh
# Releases programs that import the package, each in a project of its own, and checks their answers.
set -eu
. test/support/projects.sh

releases one_range <<'END'
import you/sparetags { plan, range }

fn main() { Console.print("{plan(range(0, 4)).bits()}") }
END
prints <<'END'
3
END
passes prove --thorough

releases readme <<END
$(readme_block stet 1)
END
prints <<END
$(readme_block text 1)
END
has_no_warnings

releases new_release saves_a_file <<END
$(readme_block stet 2)
END
readme_block layout 1 >colors.layout
for _ in first again; do
  prints <<END
$(readme_block text 2)
END
done
grep -q '^pink@6 ' colors.layout || fail "the grown layout wasn't saved"

releases short_list <<END
$(readme_block stet 3)
END
prints <<END
$(readme_block text 3)
END

releases colors <<'END'
import you/sparetags { one_of, optional, plan }

fn main() {
  layout = plan(optional(one_of(["red", "green", "blue", "black", "white"])))
  Console.print("valid: {layout.is_valid(5)} {layout.is_valid(6)}")
  if layout.choice(["some"]).position(3) is some(at) { Console.print("color: {at}") }
  if layout.choice([]).position(5) is some(at) { Console.print("outer: {at}") }

  blue = layout.case(["some", "blue"])
  Console.print("selected: {blue.select(0)}")
  Console.print("matches: {blue.matches(2)} {blue.matches(5)}")
}
END
prints <<'END'
valid: true false
color: 3
outer: 1
selected: 2
matches: true false
END

releases position <<'END'
import you/sparetags { one_of, plan }

fn main() {
  if plan(one_of(["a", "b"])).choice([]).position(0) is some(at) { Console.print("{at}") }
}
END
prints <<'END'
0
END
has_no_warnings

releases tokens <<'END'
import you/sparetags { Layout, plan, range }

type Tokens { items: List<Text>, at: Int = 0 }

fn Tokens.next(edit self) -> Text {
  @at += 1
  copy @items[@at - 1]
}

fn answer(now: Layout, edit t: Tokens) -> Text {
  _ = t.next()
  trail = t.items[t.at..].map(name => name[..])
  "{now.number(trail).set(3, 4)}"
}

fn main() {
  var t = Tokens { items: ["set"] }
  Console.print(answer(plan(range(0, 9)), edit t))
}
END
prints <<'END'
4
END
has_no_warnings of_the_package

releases demo <<END
$(sed 's|^import sparetags|import you/sparetags|' "$package/demo/main.stet")
END
prints <<'END'
25776 values in 15 bits, with 6992 to spare
            11111
bit         4321098 76543210
click       ******* ********  codes 0 to 25599
  row       ####### #.......  1 to 200
  column    ....... .#######  1 to 128
paint       1100100 00000***  codes 25600 to 25605
  some      ....... .....***  codes 0 to 4
    red     ....... .....000  code 0
    green   ....... .....001  code 1
    blue    ....... .....010  code 2
    black   ....... .....011  code 3
    white   ....... .....100  code 4
  none      ....... .....101  code 5
key         1100100 ********  codes 25606 to 25733
  (number)  ....... .#######  0 to 127, in word - 25606
scroll      1100100 10******  codes 25734 to 25774
  (number)  ....... ..######  -20 to 20, in word - 25734
quit        1100100 10101111  code 25775
(spare)     11***** ********  codes 25776 to 32767

5003 is click({column: 12, row: 40})
5131 is click({column: 12, row: 41})
the word 30000 stands for no value

Adding an event is compatible: every stored word keeps its meaning
Adding a color is incompatible:
  word 25605 meant paint(none), and now means paint(some(pink))
  word 25606 meant key(0), and now means paint(none)
  word 25733 meant key(127), and now means key(126)
  word 25734 meant scroll(-20), and now means key(127)
  word 25774 meant scroll(20), and now means scroll(19)
  word 25775 meant quit, and now means scroll(20)
Growing the saved layout instead is compatible: every stored word keeps its meaning
Adding a column is refused at click.column: there's no room within the field's bits
END

releases numbers <<'END'
import you/sparetags { optional, plan, range }

fn main() {
  layout = plan(optional(range(10, 14)))
  Console.print("{layout.value_count()} values, {layout.spare_count()} to spare")

  number = layout.number(["some"])
  if number.get(3) is some(n) { Console.print("word 3 has {n}") }
  if number.get(5) is none { Console.print("word 5 has none") }
  Console.print("set: {number.set(3, 11)}")
  _ = number.set(3, 15) catch e { Console.print("refused: {e}") }
}
END
prints <<'END'
6 values, 2 to spare
word 3 has 13
word 5 has none
set: 1
refused: 15 is out of range
END

releases constants <<'END'
import you/sparetags { optional, plan, range }

const layout = plan(optional(range(10, 14)))
const number = layout.number(["some"])

fn main() {
  Console.print("{layout.bits()} bits")
  if number.get(3) is some(n) { Console.print("word 3 has {n}") }
  if number.get(5) is none { Console.print("word 5 has none") }
}
END
prints <<'END'
3 bits
word 3 has 13
word 5 has none
END

releases long_list <<'END'
import you/sparetags { one_of, optional, plan }

fn main() {
  layout = plan(optional(one_of(["red", "green", "blue", "black", "white"])))
  words = List.filled_by(10_000_000, at => u64(at % 6))

  start = Clock.monotonic()
  bytes = layout.write_list(words)
  is_same = layout.read_list(bytes) == words
  Console.print("{bytes.size} bytes, same: {is_same}, in time: {Clock.monotonic() - start < 10s}")
}
END
prints <<'END'
3750010 bytes, same: true, in time: true
END

exit $status
