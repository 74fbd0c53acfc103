// Shows that a prepared tree says the same as the nodes that it was made from. It's all proof code.
import ./meaning
import ./notation { are_identical, end_of }
import ./outline { Vocabulary, Word, is_outline_of }
import ./submission { Label, Node }
import ./tree { Tree }

// A submission, and the tree that's made from it with a finished book's vocabulary.
pub spec data Subject { nodes: List<Node>, vocabulary: Vocabulary, tree: Tree }

// Says that the tree is the nodes' own, and that its words include those that are known so far.
pub spec fn Subject.uses(self, known: Vocabulary) -> Bool {
  @is_sound() and known.is_part_of(@vocabulary)
}

pub spec fn Subject.is_sound(self) -> Bool {
  opaque
  is_outline_of(@tree.marks, @nodes, @vocabulary)
}

pub proof fn sizes_agree(subject: Subject) {
  require subject.is_sound()

  about subject.is_sound()
  claim subject.tree.marks.size == subject.nodes.size
}

pub proof fn ends_agree(subject: Subject, node: Int) {
  require subject.is_sound()
  claim meaning.end_of(subject.tree, node) == end_of(subject.nodes, node)
}

pub proof fn comparisons_agree(subject: Subject, a: Int, b: Int) {
  require subject.is_sound()
  claim subject.tree.are_same(a, b) == are_identical(subject.nodes, a, b)

  ends_agree(subject, a)
  ends_agree(subject, b)
}

pub proof fn words_agree(subject: Subject, label: Label, word: Word, node: Size) {
  require subject.is_sound(), subject.vocabulary.numbers(label, word)
  claim if node < subject.nodes.size {
    (subject.tree.marks[node].word == word) == (subject.nodes[node].label == label)
  }
}
