#!/bin/sh
# What an importer has to prove depends on what it uses. So this tries each public call alone, and
# then releases a program that makes them all and relies on every promise.
set -eu
. test/support/projects.sh

# Each line is an expression that makes one call, and as few others as it can.
calls='s.range(0, 4)
s.record([])
s.choice([])
s.nothing()
s.one_of(["a"])
s.optional(s.nothing())
s.number(1)
s.fields([])
s.case("a")
s.plan(s.nothing())
layout().bits()
layout().value_count()
layout().spare_count()
layout().diagram()
layout().pack(s.case("none"))
layout().unpack(1)
layout().is_valid(1)
layout().write_list([1])
layout().read_list([1])
layout().number(["some"])
layout().number(["some"]).get(1)
layout().number(["some"]).set(1, 2)
layout().case(["some"])
layout().case(["some"]).matches(1)
layout().case(["some"]).select(1)
layout().choice([])
layout().choice([]).position(1)
s.compare(layout(), layout())
layout().grow(s.optional(s.range(0, 5)))
layout().save()
s.load(layout().save())'

# Citing a promise is enough to make the importer prove it again.
promises='pub proof fn packing(shape: s.Shape, layout: s.Layout, value: s.Value, word: u64) {
  require layout.pack(value) succeeds
  claim true

  s.only_values_of_the_shape_pack(shape, value)
  s.values_unpack_unchanged(layout, value)
  s.values_never_share_a_word(layout, value, value)
  s.only_packed_words_unpack(layout, word)
  s.is_valid_agrees_with_unpack(layout, word)
}

pub proof fn lists(before: s.Layout, after: s.Layout, words: [u64], bytes: [u8]) {
  require s.compare(before, after) is :compatible, after.bits() > 0, bytes.size > 0
  require words.size <= Size.max_items(), bytes.size <= Size.max_items()
  claim true

  s.lists_read_back_unchanged(before, words)
  s.lists_take_just_their_bits(before, words)
  s.every_word_that_is_read_unpacks(before, bytes)
  s.no_list_starts_with_another(before, bytes, 0)
  s.compatible_releases_read_old_lists(before, after, words)
}

pub proof fn numbers(layout: s.Layout, trail: [Str], word: u64, n: Int) {
  require layout.unpack(word) succeeds, layout.number(trail) succeeds
  require layout.number(trail).get(word) is not none
  claim true

  s.every_part_has_an_accessor(layout, trail, word)
  s.get_reads_what_unpack_would(layout, trail, word)
  s.set_changes_only_its_number(layout, trail, word, n)
  s.set_takes_any_number_of_the_range(layout, trail, word, word)
}

pub proof fn cases(layout: s.Layout, trail: [Str], word: u64) {
  require layout.unpack(word) succeeds, layout.case(trail) succeeds, trail.size > 0
  claim true

  s.matches_reads_what_unpack_would(layout, trail, word)
  s.select_changes_only_its_choice(layout, trail, word)
}

pub proof fn choices(layout: s.Layout, trail: [Str], word: u64) {
  require layout.unpack(word) succeeds, layout.choice(trail) succeeds
  claim true

  s.position_reads_what_unpack_would(layout, trail, word)
}

pub proof fn releases(before: s.Layout, after: s.Layout, word: u64) {
  require s.compare(before, after) is :compatible, before.unpack(word) succeeds
  claim true

  s.compatible_releases_keep_every_word(before, after, word)
  s.every_reported_change_is_real(before, after)
}

pub proof fn histories(earlier: s.Layout, latest: s.Layout, shape: s.Shape) {
  require s.compare(earlier, latest) is :compatible
  claim true

  s.a_layout_is_compatible_with_itself(latest)
  s.growing_keeps_every_earlier_release(earlier, latest, shape)
  s.saving_keeps_every_earlier_release(earlier, latest)
}'

# Prints a program that makes these calls. It only plans a shape if one of them asks for `layout()`.
program() {
  echo 'import you/sparetags as s'
  echo
  echo 'fn main() {'
  echo "$1" | sed 's/^/  _ = /; s/layout()/s.plan(s.optional(s.range(0, 4)))/g'
  echo '}'
}

# The same for one call, but after guards that can't be proved. The checker then searches only
# briefly, so it lists the guards that an inline function brings with it, even if they hold.
hard_program() {
  cat <<END
import you/sparetags as s

type Names { items: List<Text>, at: Int = 0 }

fn call(layout: s.Layout, edit names: Names) {
  names.at = names.at * names.items[names.at * names.at / names.items.size].size
  trail = names.items[names.at..].map(name => name[..])
  _ = (layout.bits(), trail.size)
  _ = $(echo "$1" | sed 's/layout()/layout/g; s/\["some"\]/trail/')
}

fn main() {
  var names = Names { items: ["some"] }
  call(s.plan(s.nothing()), edit names)
}
END
}

# A new public function, method or promise has to be added above.
for public in $(
  sed -nE 's/^pub (inline |proof )?fn ([a-z_0-9]+)\(.*/s.\2(/p' ./*.stet
  sed -nE 's/^pub (inline )?fn (Layout|[A-Za-z]+Accessor)\.([a-z_0-9]+)\(.*/).\3(/p' ./*.stet src/*.stet
); do
  echo "$calls $promises" | grep -qF "$public" || fail "nothing here calls $public"
done

releases everything <<END
$(program "$calls")

$promises
END

# Proving is the step of a release that differs, and takes a fraction of its time.
while read -r name; do
  program "$name" >src/main.stet
  passes prove --thorough
  hard_program "$name" >src/main.stet
  has_no_warnings of_the_package
done <<END
$calls
END

exit $status
