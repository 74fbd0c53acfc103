// Replaces all the text in a syntax tree with numbers. The search sees only this outline, and
// renaming variables doesn't change it, so names can't affect which hints apply.
import ./submission { Label, Node }

// The number of a kind or a token that some rule spells out.
pub type Word = Size

// Stands for every variable, and for each kind and token that no rule mentions.
const unknown_word = 0

pub type Vocabulary { words: Map<Label, Word> }

pub fn Vocabulary.new() -> Vocabulary { Vocabulary { words: Map() } }

pub fn Vocabulary.add(edit self, label: Label) -> Word {
  @words.get_or_insert(label, @words.size + 1)
}

pub fn Vocabulary.kinds(self) -> List<Text> {
  @words.filter_map((label, _) => if label is :kind(kind) { kind } else { none })
}

fn Vocabulary.find(self, label: Label) -> Word {
  if label is :variable(_) { unknown_word } else { @words.get(label) else unknown_word }
}

pub type Category = kind | token | variable

table category_of(label: Label) -> Category {
  :kind(_)     => :kind
  :token(_)    => :token
  :variable(_) => :variable
}

// What's left of a node. Its symbol is the position of the first node that has the same label.
pub data Mark { depth: Size, category: Category, word: Word, symbol: Size }

pub fn outline_of(nodes: [Node], vocabulary: Vocabulary) -> List<Mark> {
  var marks = List<Mark>(), first_seen = Map<Label, Size>()
  for at, node in nodes {
    marks.push(Mark {
      depth: node.depth,
      category: category_of(node.label),
      word: vocabulary.find(node.label),
      symbol: first_seen.get_or_insert(node.label, at),
    })
  }

  marks
}
