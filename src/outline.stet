// Replaces all the text in a syntax tree with numbers. The search sees only this outline, and
// renaming variables doesn't change it, so names can't affect which hints apply.
import ./submission { Label, Node }

// The number of a kind or a token that some rule spells out.
pub type Word = Size

// Stands for every variable, and for each kind and token that no rule mentions.
const unknown_word = 0

pub type Vocabulary { words: Map<Label, Word> }
  claim every label, word in @words {
    label is not :variable(_) and unknown_word < word <= @words.size
  }
  claim every a, a_word in @words {
    every b, b_word in @words { a_word != b_word or a == b }
  }

pub fn Vocabulary.new() -> Vocabulary { Vocabulary { words: Map() } }

pub spec fn Vocabulary.numbers(self, label: Label, word: Word) -> Bool { @words.get(label) == word }

pub spec fn Vocabulary.is_part_of(self, later: Vocabulary) -> Bool {
  opaque
  every label, word in @words { later.numbers(label, word) }
}

pub fn Vocabulary.add(edit self, label: Label) -> Word {
  proved require label is not :variable(_)
  claim every later: Vocabulary {
    if @is_part_of(later) {
      (old self).is_part_of(later) and later.numbers(label, result)
    }
  }

  @words.get_or_insert(label, @words.size + 1)
}

pub fn Vocabulary.kinds(self) -> List<Text> {
  @words.filter_map((label, _) => if label is :kind(kind) { kind } else { none })
}

fn Vocabulary.find(self, label: Label) -> Word {
  if label is :variable(_) { unknown_word } else { @words.get(label) else unknown_word }
}

pub type Category = kind | token | variable

table category_of(label: Label) -> Category {
  :kind(_)     => :kind
  :token(_)    => :token
  :variable(_) => :variable
}

// What's left of a node. Its symbol is the position of the first node that has the same label.
pub data Mark { depth: Size, category: Category, word: Word, symbol: Size }

pub fn outline_of(nodes: [Node], vocabulary: Vocabulary) -> List<Mark> {
  claim is_outline_of(result, nodes, vocabulary)
  claim every i, a in result {
    every j, b in result { (a.symbol == b.symbol) == (nodes[i].label == nodes[j].label) }
  }

  var marks = List<Mark>(), first_seen = Map<Label, Size>()
  for at, node in nodes {
    invariant marks.size == at
    invariant every i in 0..at { is_mark_of(marks[i], nodes, i, vocabulary) }
    invariant every i in 0..at { first_seen.has(nodes[i].label) }
    invariant every label, first in first_seen { is_first_with(nodes, first, label) }

    marks.push(Mark {
      depth: node.depth,
      category: category_of(node.label),
      word: vocabulary.find(node.label),
      symbol: first_seen.get_or_insert(node.label, at),
    })
  }

  marks
}

pub spec fn is_outline_of(marks: [Mark], nodes: [Node], vocabulary: Vocabulary) -> Bool {
  marks.size == nodes.size and every at, mark in marks { is_mark_of(mark, nodes, at, vocabulary) }
}

spec fn is_mark_of(mark: Mark, nodes: [Node], at: Int, vocabulary: Vocabulary) -> Bool {
  node = nodes.get(at) else return false
  mark.depth == node.depth
    and mark.category == category_of(node.label)
    and mark.word == vocabulary.find(node.label)
    and is_first_with(nodes, mark.symbol, node.label)
}

spec fn is_first_with(nodes: [Node], at: Size, label: Label) -> Bool {
  at < nodes.size and nodes[at].label == label and every i in 0..at { nodes[i].label != label }
}

// Says that two trees differ only in their spans and their variables' names and scopes, and that no
// variables were merged or split.
pub spec fn is_renaming(before: [Node], after: [Node]) -> Bool {
  before.size == after.size
    and every i in 0..before.size {
      before[i].depth == after[i].depth
        and (before[i].label == after[i].label
          or (before[i].label is :variable(_) and after[i].label is :variable(_)))
    }
    and every i in 0..before.size {
      every j in 0..before.size {
        (before[i].label == before[j].label) == (after[i].label == after[j].label)
      }
    }
}

pub proof fn renaming_keeps_outline(before: [Node], after: [Node], vocabulary: Vocabulary) {
  require is_renaming(before, after)
  claim outline_of(before, vocabulary) == outline_of(after, vocabulary)
}
