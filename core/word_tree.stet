// A set of words, kept as a tree in which they share their prefixes. Its leaves are the words that
// aren't a prefix of another, which are the only ones that need to be run as tests.

import ./machine { Word }

// A node stands for its parent's word and one more input. The root is the empty word.
data Node { parent: Size, input: Size, word_size: Size, is_leaf: Bool = true }

// Nodes are numbered in the order that they were added.
pub type WordTree {
  nodes: List<Node>,
  children: Map<(Size, Size), Size>,
  // The sizes of the leaves' words, added up. Adding a word never lowers it.
  steps: Size,
  pub readonly max_steps: Size,
  // Each node's word, for the claims.
  pub readonly words: ProofOnly<List<Word>>,
}
  claim @words.size == @nodes.size and @nodes.size > 0 and @words[root].size == 0
  claim @nodes[root].parent == root
  claim every at, node in @nodes {
    node.word_size == @words[at].size
      and (at == root or (node.parent < at and @words[at] == @words[node.parent] + [node.input]))
  }
  claim every at, node in @nodes {
    node.is_leaf or any child in at + 1..@nodes.size { @nodes[child].parent == at }
  }
  claim every key, child in @children {
    root < child < @nodes.size and key == (@nodes[child].parent, @nodes[child].input)
  }
  claim @steps == @nodes.sum(node => node.steps()) and @steps <= @max_steps

spec fn Node.steps(self) -> Int {
  if @is_leaf { @word_size } else { 0 }
}

pub spec fn WordTree.parent_of(self, node: Int) -> Int { @nodes.get(node)?.parent else root }

// Whether it's an earlier tree with nodes added, or none.
pub spec fn WordTree.grew_from(self, earlier: WordTree) -> Bool {
  @max_steps == earlier.max_steps
    and @words.size >= earlier.words.size
    and every node, word in earlier.words {
      @words[node] == word and @parent_of(node) == earlier.parent_of(node)
    }
}

pub const root = 0

pub data Full {}

pub fn WordTree.new(max_steps: Size) -> WordTree {
  claim result.words.size == 1 and result.max_steps == max_steps

  WordTree {
    nodes: [Node { parent: root, input: 0, word_size: 0 }],
    children: Map(),
    steps: 0,
    max_steps,
    words: proof_only([Word()]),
  }
}

pub fn WordTree.leaf_count(self) -> Size { @nodes.count(node => node.is_leaf) }

// Returns the node for a node's word and one more input, adding it if it's new.
pub fn WordTree.add_input(edit self, parent: Size, input: Size) -> Size fails Full {
  require parent < @nodes.size

  claim @grew_from(old self)
  claim if succeeds {
    root < result <= old @words.size
      and @words.size == max(old @words.size, result + 1)
      and @words[result] == @words[parent] + [input]
      and @parent_of(result) == parent
  }

  if @children.get((parent, input)) is some(child) { return child }

  // The new leaf either lengthens a test or starts another.
  word_size = @nodes[parent].word_size + 1
  steps = @steps + if @nodes[parent].is_leaf { 1 } else { word_size }
  if steps > @max_steps { fail Full {} }

  child = @nodes.size
  @steps = steps
  @nodes[parent].is_leaf = false
  @nodes.push(Node { parent, input, word_size })
  @children[(parent, input)] = child
  @words = proof_only(@words + [@words[parent] + [input]])
  child
}

// Adds a node's word followed by the suffix.
pub fn WordTree.add_suffix(edit self, node: Size, suffix: [Size]) fails Full {
  require node < @nodes.size

  claim @grew_from(old self)
  claim if succeeds { @words.has(old @words[node] + suffix) }

  var last = node
  for at, input in suffix {
    invariant last < @words.size and @words[last] == old @words[node] + suffix[..at]

    last = @add_input(last, input)
  }
}

// Returns the leaves' words. The empty word is left out, since it would test nothing.
pub fn WordTree.longest_words(self) -> List<Word> {
  claim result.sum(word => word.size) <= @max_steps
  claim every word in @words {
    word.size == 0 or any longest in result { word.is_prefix_of(longest) }
  }

  var words = List<Word>()
  for node in 1..@nodes.size {
    invariant words.sum(word => word.size) == @nodes[..node].sum(done => done.steps())
    invariant every done in 1..node {
      if @nodes[done].is_leaf { words.has(@words[done]) }
    }

    if @nodes[node].is_leaf { words.push(@spell(node)) }
  }

  prove every node in 1..@nodes.size {
    any longest in words { @words[node].is_prefix_of(longest) }
  } by {
    leads_to_leaf(self, node)
  }

  words
}

fn WordTree.spell(self, node: Size) -> Word {
  claim result == @words[node]

  var word = List.filled(@nodes[node].word_size, Size(0)), ancestor = node
  for at in reverse 0..word.size {
    invariant @words[ancestor] == @words[node][..at] and word[at..] == @words[node][at..]

    word[at] = @nodes[ancestor].input
    ancestor = @nodes[ancestor].parent
  }

  word
}

proof fn leads_to_leaf(tree: WordTree, node: Int) {
  require 0 <= node < tree.nodes.size
  decreases tree.nodes.size - node

  claim any leaf in node..tree.nodes.size {
    tree.nodes[leaf].is_leaf and tree.words[node].is_prefix_of(tree.words[leaf])
  }

  prove every child in node + 1..tree.nodes.size {
    if tree.nodes[child].parent == node {
      any leaf in node..tree.nodes.size {
        tree.nodes[leaf].is_leaf and tree.words[node].is_prefix_of(tree.words[leaf])
      }
    }
  } by {
    leads_to_leaf(tree, child)
  }
}
