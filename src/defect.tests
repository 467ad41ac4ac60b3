fn leak() -> Draft {
  Draft { id: "D1", trade: "Plumbing", status: "Open", locations: ["A/L1"] }
}

test "names are trimmed, and a location is kept once" {
  locations: List<Text> = [" A / L1 ", "B", "A/L1"]
  found = Defect.of(Draft { ..leak(), id: " D1\u{a0}", contractor: " ", locations })
  expect found.id == "D1" and found.contractor is none
  expect found.locations == ["A/L1", "B"]
}

test "a defect counts under every place that holds it" {
  found = Defect.of(Draft { ..leak(), locations: ["大厦/L1/Bath", "B"] })
  expect found.choices(:location).join("|") == "大厦|大厦/L1|大厦/L1/Bath|B"
}

test "a blank contractor is the choice for a defect that has none, and other blanks are refused" {
  blank = each("", "  ", "\u{a0}")
  expect Defect.of(leak()).choices(:contractor) == [""]
  expect Category.contractor.clean(blank) == ""
  expect each(Category.trade, :status, :location).clean(blank) fails BadName { flaw: :blank, .. }
}

test "only locations nest" {
  found = Defect.of(Draft { ..leak(), contractor: "Ravi s/o Muthu" })
  expect found.choices(:contractor).join("|") == "Ravi s/o Muthu"
}

test "a name that couldn't be chosen or shown is refused" {
  expect Defect.of(Draft { ..leak(), id: "" }) fails BadName { field: "id", flaw: :blank }
  expect Defect.of(Draft { ..leak(), trade: " " }) fails BadName { field: "trade", flaw: :blank }
  expect Defect.of(Draft { ..leak(), locations: [] }) fails BadName { flaw: :blank, .. }
  expect Category.status.clean("a\nb") fails BadName { field: "status", flaw: :control_character }
  expect Category.location.clean("A;B") fails BadName { flaw: :semicolon, .. }
  expect Category.location.clean(each("/A", "A/", "A/ /B")) fails BadName { flaw: :blank_part, .. }
}

test "a location can be 32 levels deep, and other names can have any number of slashes" {
  deepest = "a/".repeat(31) + "a"
  expect Defect.of(Draft { ..leak(), locations: [deepest] }).choices(:location).size == 32
  expect Category.location.clean("{deepest}/a") fails BadName { flaw: :too_deep, .. }
  expect Category.trade.clean("{deepest}/a") == "{deepest}/a"
}

test "cleaning a clean name changes nothing" (category: Category, typed: Text) {
  name = category.clean(typed) catch _ { return }
  expect category.clean(name) == name
}
