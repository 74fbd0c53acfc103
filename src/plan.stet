// What a pattern is compiled to. A plan is a nest of loops, like a database's plan for a join. Each
// step chooses one node of the tree, from a range and by tests that refer to earlier steps' nodes.
import ./outline { Category, Word }

// A step's position in its plan, which also stands for the node that it chose.
pub type Slot = Size

// Once all of the steps have their nodes, none of the `absent` plans may match. Their slots are
// numbered on from this plan's, so they can refer to its nodes.
pub data Plan { steps: List<Step>, absent: List<Plan> }

pub data Step { start: Edge, end: Edge, reach: Reach = :all, tests: List<Test> = [] }

// One end of a range of positions in the tree.
pub type Edge = tree_start | tree_end | start_of(Slot) | children_of(Slot) | end_of(Slot)

// A step tries its range's first node, that node and its later siblings, or all of the range.
pub type Reach = first | siblings | all

pub type Test =
  | category(Category)
  | one_of(List<Word>)
  | same_as(Slot)
  | childless
  | ends_with(Slot)
  | ends_before(Slot)
  | ends_after_start(Slot)

// Says that each step after the first, up to `last`, starts from a node that an earlier one chose.
pub spec fn goes_forward(steps: [Step], last: Int) -> Bool {
  every at, step in steps {
    if 0 < at <= last {
      step.start is :start_of(slot) | :children_of(slot) | :end_of(slot) and slot < at
    }
  }
}
