// A set of words, kept as a tree in which they share their prefixes. Its leaves are the words that
// aren't a prefix of another, which are the only ones that need to be run as tests.

import ./machine { Word }
import ./proofs/covering { are_apart, covers, covers_all, is_tree, no_fewer_steps, step_count }
import ./proofs/word_order {
  is_extended, longest_among, with_graft, with_suffix, with_suffixes, with_word,
}

// A node stands for its parent's word and one more input. The root is the empty word.
data Node { parent: Size, input: Size, word_size: Size, is_leaf: Bool = true }

// Nodes are numbered in the order that they were added.
pub type WordTree {
  nodes: List<Node>,
  // A child that comes straight after its parent isn't listed. Most do, if the words are long.
  children: Map<(Size, Size), Size>,
  // The sizes of the leaves' words, added up. Adding a word never lowers it.
  steps: Size,
  pub readonly max_steps: Size,
  // Each node's word, for the claims.
  pub readonly words: ProofOnly<List<Word>>,
}
  claim @words.size == @nodes.size and @nodes.size > 0 and @words[root].size == 0
  claim @nodes[root].parent == root
  claim every at, node in @nodes {
    node.word_size == @words[at].size <= at
      and (at == root or (node.parent < at and @words[at] == @words[node.parent] + [node.input]))
  }
  claim every at, node in @nodes {
    node.is_leaf or any child in at + 1..@nodes.size { @nodes[child].parent == at }
  }
  claim every key, child in @children {
    root < child < @nodes.size and key == (@nodes[child].parent, @nodes[child].input)
  }
  claim every at, node in @nodes {
    at == root or at == node.parent + 1 or @children.get((node.parent, node.input)) == at
  }
  claim is_tree(@words)
  claim every at, node in @nodes {
    every other, word in @words {
      if node.is_leaf and other != at { not @words[at].is_prefix_of(word) }
    }
  }
  claim @steps == @nodes.sum(node => node.steps()) and @steps <= @max_steps

spec fn Node.steps(self) -> Int {
  if @is_leaf { @word_size } else { 0 }
}

pub spec fn WordTree.parent_of(self, node: Int) -> Int { @nodes.get(node)?.parent else root }

// Whether it's an earlier tree with nodes added, or none.
pub spec fn WordTree.grew_from(self, earlier: WordTree) -> Bool {
  @max_steps == earlier.max_steps
    and @words.size >= earlier.words.size
    and every node, word in earlier.words {
      @words[node] == word and @parent_of(node) == earlier.parent_of(node)
    }
}

// Whether these tests run all of its words, and keep to its limit. The tree can't be too full for a
// word while there are such tests that also run that word.
pub spec fn WordTree.fits_in(self, tests: [Word]) -> Bool {
  covers_all(tests, @words) and step_count(tests) <= @max_steps
}

// The words of the leaves among the first `count` nodes, other than the node `left_out`.
spec fn WordTree.leaves(self, count: Int, left_out: Int) -> [Word] {
  require 0 <= count <= @nodes.size
  decreases count

  claim every word in result {
    any node in 0..count {
      node != left_out and @nodes[node].is_leaf and @words[node] == word
    }
  }

  claim are_apart(result)
  claim step_count(result)
    == @nodes[..count].sum(node => node.steps())
      - if 0 <= left_out < count { @nodes[left_out].steps() } else { 0 }

  if count == 0 { return [] }
  last = count - 1
  @leaves(last, left_out)
    + if last != left_out and @nodes[last].is_leaf { [@words[last]] } else { [] }
}

pub spec fn WordTree.all_leaves(self) -> [Word] {
  claim are_apart(result)
    and every word in result { @words.has(word) and word.size <= Size.max_items() }

  @leaves(@nodes.size, -1)
}

pub const root = 0

pub data Full {}

pub fn WordTree.new(max_steps: Size) -> WordTree {
  claim result.words.size == 1 and result.max_steps == max_steps

  WordTree {
    nodes: [Node { parent: root, input: 0, word_size: 0 }],
    children: Map(),
    steps: 0,
    max_steps,
    words: proof_only([Word()]),
  }
}

pub fn WordTree.of(words: [Word], max_steps: Size) -> WordTree fails Full {
  claim if succeeds {
    (every word in words { result.words.has(word) }) and covers_all(words, result.words)
  }

  claim if succeeds { result.words == with_suffixes([[]], [], words, words.size) }

  claim every tests: List<Word> {
    if covers_all(tests, words) and step_count(tests) <= max_steps { succeeds }
  }

  var tree = WordTree.new(max_steps)
  for at, word in words {
    invariant tree.max_steps == max_steps and covers_all(words, tree.words)
    invariant every done in 0..at { tree.words.has(words[done]) }

    tree.add_suffix(root, word)
  }

  tree
}

pub fn WordTree.node_count(self) -> Size {
  claim result == @words.size

  @nodes.size
}

pub fn WordTree.leaf_count(self) -> Size {
  claim result == @all_leaves().size

  prove every count in 0..@nodes.size + 1 {
    @leaves(count, -1).size == @nodes[..count].count(node => node.is_leaf)
  }

  @nodes.count(node => node.is_leaf)
}

// The steps that it takes to run all of its words.
pub fn WordTree.step_count(self) -> Size {
  claim result == step_count(@all_leaves())

  @steps
}

// Whether the word is one that was added, or the start of one.
pub fn WordTree.has(self, word: [Size]) -> Bool {
  claim result == @words.has(word)

  @find_after(root, word) is not none
}

// Returns the node for a node's word followed by the suffix, if there is one.
pub fn WordTree.find_after(self, node: Size, suffix: [Size]) -> Size? {
  require node < @nodes.size

  claim (result is not none) == @words.has(@words[node] + suffix)

  var last = node
  for at, input in suffix {
    invariant last < @words.size and @words[last] == @words[node] + suffix[..at]

    last = try @child(last, input)
  }

  last
}

fn WordTree.child(self, parent: Size, input: Size) -> Size? {
  require parent < @nodes.size

  claim if result is some(child) {
    root < child < @nodes.size and @nodes[child].parent == parent and @nodes[child].input == input
  } else {
    not @words.has(@words[parent] + [input])
  }

  if @nodes[parent].is_leaf { return none }
  next = @nodes[parent + 1]
  if next.parent == parent and next.input == input { return parent + 1 }
  @children.get((parent, input))
}

// Returns the node for a node's word and one more input, adding it if it's new.
pub fn WordTree.add_input(edit self, parent: Size, input: Size) -> Size fails Full {
  require parent < @nodes.size

  claim @grew_from(old self)
  claim if succeeds {
    root < result <= old @words.size
      and @words.size == max(old @words.size, result + 1)
      and @words[result] == @words[parent] + [input]
      and @parent_of(result) == parent
  }

  claim if succeeds {
    @words == with_word(old @words, old @words[parent] + [input])
  }

  claim every tests: List<Word> {
    if (old self).fits_in(tests) and covers(tests, old @words[parent] + [input]) {
      succeeds and @fits_in(tests)
    }
  }

  if @child(parent, input) is some(child) { return child }

  // The new leaf either lengthens a test or starts another.
  word_size = @nodes[parent].word_size + 1
  steps = @steps + if @nodes[parent].is_leaf { 1 } else { word_size }
  prove every tests: List<Word> {
    if covers_all(tests, @words) and covers(tests, @words[parent] + [input]) {
      steps <= step_count(tests)
    }
  } by {
    new_leaf_takes_steps(self, parent, input, tests)
  }

  if steps > @max_steps { fail Full {} }

  child = @nodes.size
  @steps = steps
  @nodes[parent].is_leaf = false
  @nodes.push(Node { parent, input, word_size })
  if child != parent + 1 { @children[(parent, input)] = child }
  @words = proof_only(@words + [@words[parent] + [input]])
  child
}

// Adds a node's word followed by the suffix.
pub fn WordTree.add_suffix(edit self, node: Size, suffix: [Size]) fails Full {
  require node < @nodes.size

  claim @grew_from(old self)
  claim if succeeds { @words.has(old @words[node] + suffix) }
  claim if succeeds { @words == with_suffix(old @words, old @words[node], suffix) }
  claim every added in old @words.size..@words.size {
    @words[added].is_prefix_of(old @words[node] + suffix)
  }

  claim every tests: List<Word> {
    if (old self).fits_in(tests) and covers(tests, old @words[node] + suffix) {
      succeeds and @fits_in(tests)
    }
  }

  var last = node
  for at, input in suffix {
    invariant last < @words.size and @words[last] == old @words[node] + suffix[..at]
    invariant every added in old @words.size..@words.size {
      @words[added].is_prefix_of(old @words[node] + suffix)
    }

    invariant every tests: List<Word> {
      if (old self).fits_in(tests) and covers(tests, old @words[node] + suffix) { @fits_in(tests) }
    }

    prove (@words[last] + [input]).is_prefix_of(old @words[node] + suffix)
    last = @add_input(last, input)
  }
}

// Adds a node's word followed by each of another tree's words. What those share is only walked
// once.
pub fn WordTree.graft(edit self, node: Size, suffixes: WordTree) fails Full {
  require node < @nodes.size

  claim @grew_from(old self)
  claim if succeeds {
    every suffix in suffixes.words { @words.has(old @words[node] + suffix) }
  }

  claim if succeeds {
    @words == with_graft(old @words, old @words[node], suffixes.words, suffixes.words.size)
  }

  claim every tests: List<Word> {
    if (old self).fits_in(tests)
        and every suffix in suffixes.words { covers(tests, old @words[node] + suffix) } {
      succeeds and @fits_in(tests)
    }
  }

  var copies = List.filled(suffixes.nodes.size, node)
  for at in 1..suffixes.nodes.size {
    invariant every done in 0..at {
      copies[done] < @words.size and @words[copies[done]] == old @words[node] + suffixes.words[done]
    }

    invariant every tests: List<Word> {
      if (old self).fits_in(tests)
          and every suffix in suffixes.words { covers(tests, old @words[node] + suffix) } {
        @fits_in(tests)
      }
    }

    prove @words[copies[suffixes.nodes[at].parent]] + [suffixes.nodes[at].input]
      == old @words[node] + suffixes.words[at]
    copies[at] = @add_input(copies[suffixes.nodes[at].parent], suffixes.nodes[at].input)
  }
}

// Returns the leaves' words. The empty word is left out, since it would test nothing.
pub fn WordTree.longest_words(self) -> List<Word> {
  claim result.sum(word => word.size) <= @max_steps
  claim are_apart(result) and result == longest_among(@words, @words.size)
  claim every word in result { word.size > 0 }
  claim every word in @words {
    word.size == 0 or any longest in result { word.is_prefix_of(longest) }
  }

  var words = List<Word>()
  for node in 1..@nodes.size {
    invariant words == @leaves(node, root) and words == longest_among(@words, node)
    invariant every done in 1..node {
      if @nodes[done].is_leaf { words.has(@words[done]) }
    }

    prove @nodes[node].is_leaf != is_extended(@words, node)
    if @nodes[node].is_leaf { words.push(@spell(node)) }
  }

  prove every node in 1..@nodes.size {
    any longest in words { @words[node].is_prefix_of(longest) }
  } by {
    leads_to_leaf(self, node)
  }

  words
}

fn WordTree.spell(self, node: Size) -> Word {
  claim result == @words[node]

  var word = List.filled(@nodes[node].word_size, Size(0)), ancestor = node
  for at in reverse 0..word.size {
    invariant @words[ancestor] == @words[node][..at] and word[at..] == @words[node][at..]

    word[at] = @nodes[ancestor].input
    ancestor = @nodes[ancestor].parent
  }

  word
}

pub proof fn WordTree.leaves_cover_all(self) {
  claim covers_all(@all_leaves(), @words)

  prove every count in 0..@nodes.size + 1 {
    every node in 0..count {
      if @nodes[node].is_leaf { @leaves(count, -1).has(@words[node]) }
    }
  }

  prove every node in 0..@nodes.size { covers(@all_leaves(), @words[node]) } by {
    leads_to_leaf(self, node)
  }
}

proof fn leads_to_leaf(tree: WordTree, node: Int) {
  require 0 <= node < tree.nodes.size
  decreases tree.nodes.size - node

  claim any leaf in node..tree.nodes.size {
    tree.nodes[leaf].is_leaf and tree.words[node].is_prefix_of(tree.words[leaf])
  }

  prove every child in node + 1..tree.nodes.size {
    if tree.nodes[child].parent == node {
      any leaf in node..tree.nodes.size {
        tree.nodes[leaf].is_leaf and tree.words[node].is_prefix_of(tree.words[leaf])
      }
    }
  } by {
    leads_to_leaf(tree, child)
  }
}

proof fn new_leaf_takes_steps(tree: WordTree, parent: Size, input: Size, tests: [Word]) {
  spec word = tree.words[parent] + [input]
  spec others = tree.leaves(tree.nodes.size, parent)

  require parent < tree.nodes.size, not tree.words.has(word)
  require covers_all(tests, tree.words), covers(tests, word)

  claim tree.steps - tree.nodes[parent].steps() + word.size <= step_count(tests)

  prove every other in others { not word.is_prefix_of(other) }
  no_fewer_steps(tests, others + [word])
}
