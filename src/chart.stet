// Lines up the sounds of a line and of its answers, with each vowel under the one that it matches.
import ./answers { Answer, mark }
import ./sounds { Syllable }
import ./words { Word }

const page_width = 80

// A syllable, cut just before its vowel.
data Cell { left: Text, right: Text }

pub data Row { label: Text, cells: List<Cell> }

fn cell_of(syllable: Syllable, prefix: Str, suffix: Str) -> Cell {
  claim result.left + result.right == "{prefix}{syllable.text()}{suffix}"

  text = syllable.text()
  cut = syllable.onset.size
  Cell { left: "{prefix}{text[..cut]}", right: "{text[cut..]}{suffix}" }
}

// Returns what is printed after each of the word's syllables.
fn hyphens(word: Word) -> List<Text> {
  List.filled_by(word.syllables.size, at => if at < word.syllables.size - 1 { "-" } else { "" })
}

fn row_of(label: Str, said: [Word], line: [Word]) -> Row {
  claim result.label == label and result.cells.size == words.syllables_of(said).size

  // Each syllable has its own cell, with the mark that it gets in the place of the line's.
  claim every at, syllable in words.syllables_of(said) {
    prefix = mark(words.sounds_of(line)[at], syllable.sound)
    (result.cells[at].left + result.cells[at].right).starts_with("{prefix}{syllable.text()}")
  }

  (wanted, suffixes) = (words.sounds_of(line), said.flat_map(hyphens))
  var cells = List<Cell>()
  for at, syllable in words.syllables_of(said) {
    cells.push(cell_of(syllable, mark(wanted[at], syllable.sound), suffixes[at]))
  }

  Row { label, cells }
}

// Returns each row's cell in this column, padded so that the vowels start at the same place.
fn column(rows: [Row], at: Size) -> List<Text> {
  var left = 0, right = 0
  for row in rows {
    left = max(left, row.cells[at].left.size)
    right = max(right, row.cells[at].right.size)
  }

  rows.map(row => row.cells[at].left.pad_start(left) + row.cells[at].right.pad_end(right))
}

// Returns the chart's lines. One that's too wide for the page goes on in another block below.
pub fn draw(line: [Word], numbered: [(Int, Answer)]) -> List<Text> {
  vowels = words.sounds_of(line).map(sound => Cell { left: "", right: sound.text() })
  var rows: List<Row> = [Row { label: "vowels", cells: vowels }, row_of("you", line, line)]
  for (number, answer) in numbered { rows.push(row_of("{number}", answer.words, line)) }

  labels = rows.map(row => row.label.pad_start(8) + " ")
  var drawn = List<Text>(), block = copy labels
  for at in 0..vowels.size {
    cells = column(rows, at)
    if block != labels and block[0].size + 1 + cells[0].size > page_width {
      drawn.append(replace(edit block, labels))
      drawn.push("")
    }

    for index, cell in cells { block[index].add(" {cell}") }
  }

  (drawn + block).map(text => "{text.trim_end()}")
}
