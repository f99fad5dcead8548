// Works out a layout and an accessor when the program is built.

import sparetags { Layout, NumberAccessor, optional, plan, range }

const layout: Layout = plan(optional(range(10, 14)))
const number: NumberAccessor = layout.number(["some"])

test "a layout and its accessor can be constants" {
  expect layout.bits() == 3
  expect number.get(3) == 13 and number.get(5) is none
}
