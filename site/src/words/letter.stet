// A letter whose paragraphs are numbered straight through its sections.
import ./working { Step }

pub data Paragraph { text: Text, steps: List<Step> = [] }
pub data Section { heading: Text, paragraphs: List<Paragraph> }
pub data Letter { title: Text, head: List<Text>, sections: List<Section> }

pub fn Section.of(heading: Str, texts: [Text]) -> Section {
  Section { heading, paragraphs: texts.map(text => Paragraph { text }) }
}

// The number of a section's first paragraph.
pub fn Letter.first_number(self, section: Size) -> Int {
  1 + @sections[..section].sum(earlier => earlier.paragraphs.size)
}

pub fn Letter.plain_text(self) -> Text {
  var blocks: List<Text> = [@title, @head.join("\n")]
  for at, section in @sections {
    blocks.push(section.heading)
    for offset, paragraph in section.paragraphs {
      steps = paragraph.steps.map(step => "\n    {step.label}: {step.text}")
      blocks.push("{@first_number(at) + offset}. {paragraph.text}{steps.join("")}")
    }
  }

  blocks.join("\n\n") + "\n"
}
