// Lists the locations as in "*A=0 B=2", where a star marks one that's selected.
fn listing(
  counted: [(Str, Int)],
  selected: [Text] = [],
  depth: Int? = none,
  inside: Text? = none,
) -> Text {
  var names = Names.new()
  for (name, _) in counted { names.add(name) }
  visible(:location, names, counted.map(pair => pair.1), Set.of(selected), Reach { depth, inside })
    .map(choice => "{if choice.is_selected { "*" } else { "" }}{choice.value}={choice.count}")
    .join(" ")
}

test "a choice at zero is listed only if it's selected, or holds one that is" {
  counted = [("A", 0), ("A/L1", 0), ("A/L2", 0), ("B", 2), ("C", 0)]
  expect listing(counted) == "B=2"
  expect listing(counted, ["A/L2"]) == "A=0 *A/L2=0 B=2"
  expect listing(counted, ["B/Roof"]) == "B=2 *B/Roof=0"
}

test "a depth hides deeper places, but not a selected one" {
  counted = [("A", 3), ("A/L1", 1), ("A/L2", 2), ("A/L2/Bath", 2)]
  expect listing(counted, depth: 2) == "A=3 A/L1=1 A/L2=2"
  expect listing(counted, ["A/L2/Bath"], depth: 1) == "A=3 A/L2=2 *A/L2/Bath=2"
}

test "a branch has its place, what holds it and what it holds, and not names that begin alike" {
  counted = [("A", 3), ("A/L", 1), ("A/L2", 1), ("A/L2/Bath", 1), ("A/L20", 1), ("AB", 1)]
  expect listing(counted, inside: "A/L2") == "A=3 A/L2=1 A/L2/Bath=1"
  expect listing(counted, depth: 2, inside: "A/L2") == "A=3 A/L2=1"
}

test "a branch's own place isn't listed if it's at zero, unknown or too deep" {
  counted = [("A", 1), ("A/L1", 0), ("A/L2", 1)]
  expect listing(counted, inside: "A/L1") == "A=1"
  expect listing(counted, inside: "A/L9") == "A=1"
  expect listing(counted, inside: "a") == ""
  expect listing(counted, depth: 1, inside: "A/L2") == "A=1"
}

test "a selected place outside the branch stays listed, under the places that hold it" {
  counted = [("A", 1), ("B", 3), ("B/L1", 2), ("B/L1/Bath", 2), ("B/L2", 1)]
  expect listing(counted, ["B/L1", "C"], inside: "A") == "A=1 B=3 *B/L1=2 *C=0"
}

test "places are in tree order, with numbers by value and letters in either case" {
  ordered = [
    "a", "a/z", "a b", "B", "L01", "L01/z", "L1", "L1/a", "L1a", "L2", "L10",
    "L99999999999999999999",
  ]
  expect listing(ordered.reversed().map(name => (name, 1)))
    == ordered.map(name => "{name}=1").join(" ")
}
