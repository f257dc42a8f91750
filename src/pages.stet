// Lays lines of ASCII out on pages.
import ./paper { Paper }

// Lines that stay on one page, unless they're more than a page can hold.
pub data Block {
  lines: List<Text>,
  // Whether a blank line comes before it, if it isn't at the top of a page.
  is_spaced: Bool = false,
  // For the rest of a line that wraps.
  indent: Size = 0,
}

// There's room on any paper for a name, and the words that follow it at the top of a page.
type Name = Text where it.size <= 60

// A section starts on a new page, unless all of it fits on the rest of the current one.
pub data Section { name: Name, blocks: List<Block> }

// Every page has its number, and then a line that's blank or names the section that it carries on.
const top_lines = 2

const form_feed = "\x0c"

pub fn body_height(paper: Paper) -> Size { paper.lines - top_lines }

data Page { continued: Text = "", body: List<Text> = [] }

pub type Pages {
  pub readonly paper: Paper,
  full: List<Page> = [],
  current: Page = Page {},
  // For each section, the number of the page where it starts.
  pub readonly starts: List<Size> = [],
}
  claim has_room_for(@paper, @current) and every page in @full { has_room_for(@paper, page) }

spec fn are_within(lines: [Text], width: Int) -> Bool {
  every line in lines { line.size <= width }
}

spec fn has_room_for(paper: Paper, page: Page) -> Bool {
  page.continued.size <= paper.columns
    and are_within(page.body, paper.columns)
    and top_lines + page.body.size <= paper.lines
}

pub fn Pages.new(paper: Paper, sections: [Section]) -> Pages {
  claim result.paper == paper

  var pages = Pages { paper }
  for section in sections { pages.add_section(section) }
  pages
}

// Every page's lines.
pub fn Pages.lines(self, title: Str) -> List<List<Text>> {
  proved require title.size <= 30

  // No page is wider or longer than its paper.
  claim every lines in result {
    match @paper {
      :upright => lines.size <= 60 and are_within(lines, 80)
      :sideways => lines.size <= 40 and are_within(lines, 120)
    }
  }

  count = @full.size + 1
  List.filled_by(count, index => {
    page = @full.get(index) else @current
    top: List<Text> = ["{title}, page {index + 1} of {count}", page.continued]
    top + page.body
  })
}

pub fn Pages.text(self, title: Str) -> Text {
  proved require title.size <= 30

  @lines(title).map(lines => "{lines.join("\n")}\n").join(form_feed)
}

pub fn count_in(text: Str) -> Int { text.count(form_feed) + 1 }

fn Pages.add_section(edit self, section: Section) {
  blocks = section.blocks.map(block => wrapped(block, @paper.columns))
  if not @current.body.is_empty() and blocks.sum(height_of) > @room() { @turn_page("") }
  @starts.push(@full.size + 1)
  for block in take blocks { @add_block(block, "{section.name}, continued") }
}

fn Pages.add_block(edit self, take block: Block, continued: Str) {
  proved require continued.size <= @paper.columns and are_within(block.lines, @paper.columns)

  if not @current.body.is_empty() {
    // A block that's too long for any page starts here, if a line of it can.
    is_too_long = block.lines.size > body_height(@paper)
    needed = if is_too_long { Int(block.is_spaced) + 1 } else { height_of(block) }
    if needed > @room() { @turn_page(continued) } else if block.is_spaced { @current.body.push("") }
  }

  for line in take block.lines {
    if @room() == 0 { @turn_page(continued) }
    @current.body.push(line)
  }
}

fn height_of(block: Block) -> Int { Int(block.is_spaced) + block.lines.size }

fn Pages.room(self) -> Int { body_height(@paper) - @current.body.size }

fn Pages.turn_page(edit self, continued: Str) {
  proved require continued.size <= @paper.columns

  @full.push(replace(edit @current, Page { continued }))
}

fn wrapped(block: Block, width: Size) -> Block {
  claim are_within(result.lines, width)

  var lines = List<Text>()
  for line in block.lines {
    var start: Size = 0, indent: Size = 0
    while indent + line.size - start > width {
      end = last_break(line, start, start + width - indent)
      lines.push("{" ".repeat(indent)}{line[start..end]}")
      start = end + 1
      indent = block.indent
    }

    lines.push("{" ".repeat(indent)}{line[start..]}")
  }

  Block { lines, is_spaced: block.is_spaced }
}

// The last space after `start`, and no later than `limit`, at which a line may wrap. A number stays
// with the word before it, as in "east 3" and "row 2".
fn last_break(line: Str, start: Size, limit: Int) -> Size {
  for at in reverse start + 1..=limit {
    if line[at] == ' ' and line.get(at + 1)?.is_digit() == false { return at }
  }

  panic("no word is as wide as the paper")
}
