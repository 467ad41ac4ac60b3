// Answers as text for a terminal.
import unicode
import ./choices { Choice }
import ./defect { Category, Defect, no_contractor }
import ./query { Answer }

pub fn defects_text(defects: [Defect]) -> Text {
  var rows: List<List<Text>> = [["ID", "TRADE", "STATUS", "CONTRACTOR", "LOCATIONS", "DESCRIPTION"]]
  for defect in defects {
    rows.push([
      defect.id,
      defect.trade,
      defect.status,
      defect.contractor else "-",
      defect.locations.join("; "),
      defect.description.words().list().join(" "),
    ])
  }

  unicode.format_table(rows, [])
}

fn choice_line(category: Category, choice: Choice) -> Text {
  indent = "  ".repeat(category.lineage(choice.value).size)
  box = if choice.is_selected { "[x]" } else { "[ ]" }
  name = if choice.value == no_contractor {
    "(no contractor)"
  } else {
    category.own_name(choice.value)
  }

  "{indent}{box} {name} ({choice.count})\n"
}

pub fn answer_text(answer: Answer) -> Text {
  var text = answer.total.with_noun("defect", "defects")
  if answer.total > 0 { text.add(", page {answer.page} of {answer.pages}") }
  text.add("\n")
  if not answer.defects.is_empty() { text.add(defects_text(answer.defects)) }
  for counts in answer.counts {
    text.add("\n{counts.category.name}\n")
    for choice in counts.choices { text.add(choice_line(counts.category, choice)) }
  }

  text
}
