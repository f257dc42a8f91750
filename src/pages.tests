import random

// A block with this many lines, each of which is just `name`.
fn block_of(name: Str, height: Size, is_spaced: Bool = false) -> Block {
  Block { lines: List.filled(height, "{name}"), is_spaced }
}

fn section_of(name: Str, heights: [Size]) -> Section {
  Section { name, blocks: heights.map(height => block_of(name, height, is_spaced: true)) }
}

fn heights_of(pages: Pages) -> List<Int> { pages.lines("Route 1").map(lines => lines.size) }

test "each page has its number, and there's a form feed between one and the next" {
  pages = Pages.new(:sideways, [section_of("A", [2, 37]), section_of("B", [1])])
  expect pages.text("Route 7")
    == "Route 7, page 1 of 3\n\nA\nA\n"
      + "\x0cRoute 7, page 2 of 3\nA, continued\n{"A\n".repeat(37)}"
      + "\x0cRoute 7, page 3 of 3\n\nB\n"
}

test "a section shares a page just if all of it fits there" {
  sharing = Pages.new(:upright, [section_of("A", [50]), section_of("B", [3, 3])])
  expect heights_of(sharing) == [60] and sharing.starts == [1, 1]

  apart = Pages.new(:upright, [section_of("A", [50]), section_of("B", [3, 4])])
  expect heights_of(apart) == [52, 10] and apart.starts == [1, 2]
}

test "a block is split only if it's longer than a page can hold" {
  expect heights_of(Pages.new(:upright, [section_of("A", [1, 58])])) == [3, 60]
  expect heights_of(Pages.new(:upright, [section_of("A", [1, 59])])) == [60, 5]
  expect heights_of(Pages.new(:upright, [section_of("A", [57, 59])])) == [59, 60, 3]
}

fn wrapped_lines(line: Str, width: Size) -> List<Text> {
  wrapped(Block { lines: [line], indent: 2 }, width).lines
}

test wrapped_lines {
  "Go east 3, south 10.", 20    => ["Go east 3, south 10."]
  "Go east 3, south 10.", 19    => ["Go east 3,", "  south 10."]
  "to column 2, row 1, and", 12 => ["to column 2,", "  row 1, and"]
  "to column 2, row 1, and", 11 => ["to", "  column 2,", "  row 1,", "  and"]
}

// Every word is the block's name, so that it can be found again.
fn any_block(edit rng: random.Rng, name: Str) -> Block {
  line_count = 1 + rng.below(if rng.below(4) == 0 { 70 } else { 6 })
  lines = List.filled_by(line_count, _ => " {name} {rng.below(200)}".repeat(1 + rng.below(16)))
  Block { lines, is_spaced: rng.below(2) == 0, indent: rng.below(9) }
}

fn words_of(lines: [Text]) -> List<Text> {
  lines.flat_map(line => line.words().map(word => "{word}"))
}

test "whatever is laid out, every page fits and no word is lost" (seed: u64, paper: Paper) {
  var rng = random.new(seed), sections = List<Section>()
  for name in ["A", "B", "C", "D"] {
    blocks = List.filled_by(1 + rng.below(4), i => any_block(edit rng, "{name}{i}"))
    sections.push(Section { name, blocks })
  }

  laid_out = Pages.new(paper, sections)
  pages = laid_out.lines("Route 1")
  for index, lines in pages {
    expect 3 <= lines.size <= paper.lines and lines.all(line => line.size <= paper.columns)
    expect lines[2..].all(line => line.is_empty() or not line.trim()[0].is_digit())
    section = lines[2].trim()[..1]
    is_start = laid_out.starts[section[0] - 'A'] == index + 1
    expect lines[1] == if is_start { "" } else { "{section}, continued" }
  }

  expect pages.flat_map(lines => words_of(lines[2..]))
    == sections.flat_map(section => section.blocks.flat_map(block => words_of(block.lines)))

  for section in sections {
    for i in 0..section.blocks.size {
      counts = pages.map(lines => lines.count(line => line.contains("{section.name}{i} ")))
      expect counts.count(count => count > 0) == 1 or counts.sum() > paper.lines - 2
    }
  }
}
