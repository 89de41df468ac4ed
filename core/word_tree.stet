// A set of words, kept as a tree in which they share their prefixes. Its leaves are the words that
// aren't a prefix of another, which are the only ones that need to be run as tests.

import ./machine { Word }

// A node stands for its parent's word and one more input. The root is the empty word.
data Node { parent: Size, input: Size, word_size: Size, is_leaf: Bool = true }

// Nodes are numbered in the order that they were added.
pub type WordTree {
  nodes: List<Node>,
  children: Map<(Size, Size), Size>,
  // The sizes of the leaves' words, added up. Adding a word never lowers it.
  steps: Size,
  max_steps: Size,
}

pub const root = 0

pub data Full {}

pub fn WordTree.new(max_steps: Size) -> WordTree {
  WordTree {
    nodes: [Node { parent: root, input: 0, word_size: 0 }],
    children: Map(),
    steps: 0,
    max_steps,
  }
}

pub fn WordTree.leaf_count(self) -> Size { @nodes.count(node => node.is_leaf) }

// Returns the node for a node's word and one more input, adding it if it's new.
pub fn WordTree.add_input(edit self, parent: Size, input: Size) -> Size fails Full {
  if @children.get((parent, input)) is some(child) { return child }

  // The new leaf either lengthens a test or starts another.
  word_size = @nodes[parent].word_size + 1
  steps = @steps + if @nodes[parent].is_leaf { 1 } else { word_size }
  if steps > @max_steps { fail Full {} }

  child = @nodes.size
  @steps = steps
  @nodes[parent].is_leaf = false
  @nodes.push(Node { parent, input, word_size })
  @children[(parent, input)] = child
  child
}

// Adds a node's word followed by the suffix.
pub fn WordTree.add_suffix(edit self, node: Size, suffix: [Size]) fails Full {
  var last = node
  for input in suffix { last = @add_input(last, input) }
}

// Returns the leaves' words. The empty word is left out, since it would test nothing.
pub fn WordTree.longest_words(self) -> List<Word> {
  var words = List<Word>()
  for node in 1..@nodes.size {
    if @nodes[node].is_leaf { words.push(@spell(node)) }
  }

  words
}

fn WordTree.spell(self, node: Size) -> Word {
  var word = List.filled(@nodes[node].word_size, Size(0)), ancestor = node
  for at in reverse 0..word.size {
    word[at] = @nodes[ancestor].input
    ancestor = @nodes[ancestor].parent
  }

  word
}
