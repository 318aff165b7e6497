// The numbers by which a draft's paragraphs are cited. Section 1 has the definitions.
import ./rules/clauses { Section }
import ./rules/draft { Draft }

pub type Paragraph = mealtimes | nights | same_meal | clause(Size)

pub fn section_number(section: Section) -> Int { Int(section) + 2 }

// The positions in the draft of one section's clauses.
pub fn clauses_in(draft: Draft, section: Section) -> List<Size> {
  var found = List<Size>()
  for index, clause in draft.clauses {
    if clause.section() == section { found.push(index) }
  }

  found
}

pub fn Paragraph.number(self, draft: Draft) -> Text {
  match self {
    :mealtimes => "1.1"
    :nights => "1.2"
    :same_meal => "1.3"
    :clause(index) => {
      section = draft.clauses[index].section()
      "{section_number(section)}.{draft.clauses[..=index].count(it => it.section() == section)}"
    }
  }
}
