// Builds the prefix codes that DEFLATE uses (RFC 1951, section 3.2.2).

// The bits are reversed, ready to be written lowest first. An unused symbol has a length of 0.
pub data Code { bits: u16, length: u8 }

// Returns a code for each symbol, given how often each occurs. The set is always complete, as
// decoders insist, so it has at least two codes even if fewer symbols occur.
pub fn codes(counts: [Int], max_length: Int) -> List<Code> {
  require 1 <= max_length <= 15, 2 <= counts.size <= 1 << max_length

  var weights = copy counts
  for symbol in 0..2 {
    if weights.count(weight => weight > 0) < 2 { weights[symbol] = max(weights[symbol], 1) }
  }

  // Evening out the weights makes the tree shallower, and is seldom needed.
  loop {
    lengths = depths(weights)
    if lengths.all(length => length <= max_length) { return canonical(lengths) }
    for edit weight in weights { weight = (weight + 1) / 2 }
  }
}

// Returns each symbol's depth in a Huffman tree.
fn depths(weights: [Int]) -> List<Int> {
  symbols = List
    .filled_by(weights.size, symbol => symbol)
    .filter(symbol => weights[symbol] > 0)
    .sorted_by(symbol => weights[symbol])

  // The leaves are in order of weight, and so are the branches that are added after them. So the
  // lightest node without a parent is the next of one kind or the other.
  var nodes = symbols.map(symbol => weights[symbol])
  var parents = List.filled(2 * symbols.size - 1, 0), leaf = 0, branch = symbols.size
  while nodes.size < parents.size {
    var total = 0
    for _ in 0..2 {
      takes_leaf = leaf < symbols.size and (branch == nodes.size or nodes[leaf] <= nodes[branch])
      edit lightest = if takes_leaf { leaf } else { branch }
      total += nodes[lightest]
      parents[lightest] = nodes.size
      lightest += 1
    }

    nodes.push(total)
  }

  var node_depths = List.filled(nodes.size, 0), lengths = List.filled(weights.size, 0)
  for node in reverse 0..nodes.size - 1 { node_depths[node] = node_depths[parents[node]] + 1 }
  for node, symbol in symbols { lengths[symbol] = node_depths[node] }
  lengths
}

fn canonical(lengths: [Int]) -> List<Code> {
  // Each length's codes follow on from those of the length before.
  var counts = [0; 16], next = [0; 16]
  for length in lengths { counts[length] += 1 }
  for length in 2..=15 { next[length] = 2 * (next[length - 1] + counts[length - 1]) }
  lengths.map(length => {
    if length == 0 { return Code { bits: 0, length: 0 } }
    next[length] += 1
    Code { bits: u16(next[length] - 1).reverse_bits() >> (16 - length), length: u8(length) }
  })
}
