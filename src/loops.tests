import ./state { Part, Replacement }

type Letter = a | b | c | d | e | f

// Each link says that its first part is replaced by its second, among any others.
fn catalog(links: [(Letter, Letter)]) -> Parts {
  var parts: Parts = state.State {}.parts
  for letter in Letter.all {
    later = Set.of(links.filter(it => it.0 == letter).map(it => it.1)).keys()
    replacements = later.map(it => Replacement { number: it.name, quantity: 1 })
    status: Status = if later.is_empty() { :current } else { :replaced(replacements) }
    parts.put(letter.name, Part { description: "A part", pack_size: 1, status })
  }

  parts
}

fn loops_in(links: [(Letter, Letter)]) -> List<List<Text>> {
  loops_from(catalog(links), Letter.all.map(it => Text(it.name)))
}

test "each loop is found, without the chain that led to it, and chains may meet" {
  expect loops_in([(:a, :b), (:a, :c), (:b, :d), (:c, :d)]).is_empty()
  expect loops_in([(:a, :b), (:b, :c), (:c, :b), (:d, :d), (:e, :f), (:f, :e), (:f, :c)])
    == [["b", "c", "b"], ["d", "d"], ["e", "f", "e"]]
}

test "the loops that are found are real and share no part, and every other meets one of them" (
  links: List<(Letter, Letter)>,
) {
  found = loops_in(links)
  for chain in found {
    expect chain.size >= 2 and chain.first() == chain.last()
    for i in 1..chain.size {
      expect links.any(it => it.0.name == chain[i - 1] and it.1.name == chain[i])
    }
  }

  named = found.flat_map(chain => chain[1..].map(it => copy it))
  expect Set.of(named).size == named.size
  rest = catalog(links.filter(it => not named.has(it.0.name)))
  expect Letter.all.all(it => loop_through(rest, it.name) is none)
}
