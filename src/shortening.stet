// Leaves the host's notes off the gifts' names, for --short.
import unicode
import ./cards { free_label }
import ./naming

// Returns the name to show for each gift. One stays whole if its short form could be mistaken for
// another gift or for the free square, as with "Bibs (small)" and "Bibs (large)".
pub fn shorten(names: [Text]) -> List<Text> {
  // Each gift keeps its place in the list, under its own name or that name's short form.
  claim result.size == names.size
  claim every gift, name in names { result[gift] == name or result[gift] == without_note(name) }

  // A name that's like no other is always shortened.
  claim every gift, name in names {
    if stands_apart(names, gift) { result[gift] == without_note(name) }
  }

  // Shortening never makes two gifts look alike, or one look like the free square.
  claim every a in 0..names.size {
    every b in 0..a {
      if look_alike(result[a], result[b]) { look_alike(names[a], names[b]) }
    }
  }

  claim every gift, name in names {
    if look_alike(result[gift], free_label) { result[gift] == name }
  }

  var shown = List<Text>(), shortened_to = Map<Text, List<Int>>()
  var clashes: List<Text> = [naming.lookalike_key(free_label)]
  for gift, name in names {
    invariant shown.size == gift and is_grouped(names, gift, shortened_to)
    invariant every done in 0..gift {
      shown[done] == without_note(names[done]) and shortened_to.has(short_key(names[done]))
    }

    invariant finds_clashes(names, gift, shortened_to, clashes)
      and clashes.has(naming.lookalike_key(free_label))

    shown.push(without_note(name))
    key = naming.lookalike_key(shown[gift])
    if shortened_to.has(key) { clashes.push(key) }
    shortened_to.get_or_insert(key, []).push(gift)
  }

  // A name that's put back may clash in turn, as "Hat (wool)" does with "Hat (wool) (red)".
  while clashes.pop() is some(key) {
    invariant shown.size == names.size and is_grouped(names, names.size, shortened_to)
    invariant finds_clashes(names, names.size, shortened_to, clashes)
    invariant every gift, name in names {
      if shortened_to.has(short_key(name)) {
        shown[gift] == without_note(name)
      } else {
        shown[gift] == name
          and is_noted(naming.lookalike_key(name), shortened_to, clashes)
          and not stands_apart(names, gift)
      }
    }

    clashing = shortened_to.swap_remove(key) else continue
    spec was_shown = shown
    spec had_clashes = clashes
    for at, gift in clashing {
      invariant shown.size == names.size and finds_clashes(names, names.size, shortened_to, clashes)
      invariant every other in had_clashes { clashes.has(other) }
      invariant every other, name in names {
        if clashing[..at].has(other) {
          shown[other] == name and clashes.has(naming.lookalike_key(name))
        } else {
          shown[other] == was_shown[other]
        }
      }

      shown[gift] = names[gift]
      clashes.push(naming.lookalike_key(names[gift]))
    }
  }

  shown
}

// Returns the name without the part in round brackets that it ends in. It stays whole if there's no
// such part, or if nothing visible would be left.
fn without_note(name: Str) -> Str {
  start = note_start(name) else return name
  rest = unicode.trim(name[..start])
  if naming.lookalike_key(rest).is_empty() { name } else { rest }
}

// If the name ends in a `)`, returns the position of the `(` that matches it.
fn note_start(name: Str) -> Size? {
  if not name.ends_with(")") { return none }

  var depth = 0
  for at, byte in reverse name.bytes {
    if byte == ')' { depth += 1 }
    if byte == '(' { depth -= 1 }
    if depth == 0 { return at }
  }

  none
}

spec fn look_alike(a: Str, b: Str) -> Bool { naming.lookalike_key(a) == naming.lookalike_key(b) }

spec fn short_key(name: Str) -> Text { naming.lookalike_key(without_note(name)) }

// True if the gift's short form looks like neither the free square nor either form of another name.
spec fn stands_apart(names: [Text], gift: Int) -> Bool {
  require 0 <= gift < names.size

  short = short_key(names[gift])
  short != naming.lookalike_key(free_label) and every other, name in names {
    other == gift or (short != short_key(name) and short != naming.lookalike_key(name))
  }
}

// True if each key's group has just those of the first `count` gifts that are shortened to it.
spec fn is_grouped(names: [Text], count: Int, groups: Map<Text, List<Int>>) -> Bool {
  require 0 <= count <= names.size

  every key, group in groups {
    not group.is_empty()
      and (every gift in group { 0 <= gift < count and short_key(names[gift]) == key })
      and every gift in 0..count {
        if short_key(names[gift]) == key { group.has(gift) }
      }
  }
}

// True if any gifts that are still shortened to the key are going to be put back.
spec fn is_noted(key: Text, groups: Map<Text, List<Int>>, clashes: [Text]) -> Bool {
  clashes.has(key) or not groups.has(key)
}

// True if the free square's key is noted, as is any that two of the first `count` gifts share, and
// no key of a gift that stands apart is among the clashes.
spec fn finds_clashes(
  names: [Text],
  count: Int,
  groups: Map<Text, List<Int>>,
  clashes: [Text],
) -> Bool {
  require 0 <= count <= names.size

  is_noted(naming.lookalike_key(free_label), groups, clashes)
    and (every a in 0..count {
      every b in 0..a {
        if short_key(names[a]) == short_key(names[b]) {
          is_noted(short_key(names[a]), groups, clashes)
        }
      }
    })
    and every gift, name in names {
      if stands_apart(names, gift) { not clashes.has(short_key(name)) }
    }
}
