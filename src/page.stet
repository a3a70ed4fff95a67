// What's printed in answer to one line of input.
import unicode/wrapping

const columns = 76.0

type Block = prose(Text) | verbatim(Text)

pub type Page { blocks: List<Block> = [] }

pub fn Page.new() -> Page { Page {} }

// Adds a paragraph, whose own line breaks don't matter.
pub fn Page.say(edit self, text: Str) { @blocks.push(:prose(text.words().list().join(" "))) }

pub fn Page.say_each(edit self, paragraphs: [Text]) {
  for paragraph in paragraphs { @say(paragraph) }
}

// Adds lines that are already laid out.
pub fn Page.show(edit self, text: Str) { @blocks.push(:verbatim(text)) }

pub fn Page.render(self) -> Text { @blocks.map(block => block.render()).join("\n\n") }

fn Block.render(self) -> Text {
  match self {
    :prose(text) => wrapping.at_spaces(text, columns, word => F64(word.char_count())).join("\n")
    :verbatim(text) => text
  }
}

test "prose is wrapped afresh, and other lines are left alone" {
  var page = Page.new()
  page.say("word\n".repeat(16))
  page.show("a   b\nc")
  expect page.render() == "word ".repeat(14) + "word\nword\n\na   b\nc"
}
