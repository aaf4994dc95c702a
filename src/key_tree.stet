// Holds partial keys, and finds those whose parts a whole key has.
//
// Each node stands for the parts on the way to it from the root. A search only follows the parts
// that its key has, so it seldom sees the nodes of other keys, however many there are.

// A name and its value.
pub type Part = (Text, Text)

type Node { children: Map<Part, Size>, parts: ProofOnly<List<Part>>, parent: ProofOnly<Size> }

pub type KeyTree { nodes: List<Node> }
  claim @nodes.size > 0 and @nodes[0].parts.is_empty()
  claim every node in @nodes {
    every part, child in node.children {
      child < @nodes.size and @nodes[child].parts == node.parts + [part]
    }
  }
  claim every number, node in @nodes {
    number == 0
      or (node.parent < number
        and node.parts.last() is some(part)
        and @nodes[node.parent].children.get(part) == number)
  }

pub fn KeyTree.new() -> KeyTree {
  KeyTree { nodes: [Node { children: Map(), parts: proof_only([]), parent: proof_only(0) }] }
}

pub spec fn KeyTree.stands_for(self, node: Int, parts: [Part]) -> Bool {
  0 <= node < @nodes.size and @nodes[node].parts == parts
}

// The key has each of the node's parts.
pub spec fn KeyTree.matches(self, node: Int, key: Map<Text, Text>) -> Bool {
  0 <= node < @nodes.size and every part in @nodes[node].parts { key.get(part.0) == part.1 }
}

// Returns the node for these parts, in this order.
pub fn KeyTree.add(edit self, parts: [Part]) -> Size {
  claim @stands_for(result, parts)
  claim every node: Int {
    every given: List<Part> {
      if (old self).stands_for(node, given) { @stands_for(node, given) }
    }
  }

  var node: Size = 0
  for part in parts { node = @child(node, part) }

  node
}

fn KeyTree.child(edit self, parent: Size, part: Part) -> Size {
  proved require parent < @nodes.size
  claim @stands_for(result, (old @nodes)[parent].parts + [part])
  claim (old @nodes).size <= @nodes.size
  claim every number, before in old @nodes { @nodes[number].parts == before.parts }

  if @nodes[parent].children.get(part) is some(child) { return child }
  child = @nodes.size
  spec parts = @nodes[parent].parts + [part]
  @nodes.push(Node { children: Map(), parts: proof_only(parts), parent: proof_only(parent) })
  @nodes[parent].children[part] = child
  child
}

// Returns the nodes whose parts the key has.
pub fn KeyTree.nodes_matching(self, key: Map<Text, Text>) -> List<Size> {
  claim every node: Size { result.has(node) == @matches(node, key) }

  var found = List<Size>(), level: List<Size> = [0]
  for depth in 0..@nodes.size {
    invariant every node: Size {
      level.has(node) == (@matches(node, key) and @nodes[node].parts.size == depth)
    }

    invariant every node: Size {
      found.has(node) == (@matches(node, key) and @nodes[node].parts.size < depth)
    }

    if level.is_empty() {
      prove every node: Size { not @matches(node, key) or @nodes[node].parts.size < depth } by {
        @has_match_at(depth, node, key)
      }

      return found
    }

    found.extend(level)
    level = @next_level(level, key)
  }

  prove every node in 0..@nodes.size { @nodes[node].parts.size <= node } by {
    @depth_is_within_number(node)
  }

  found
}

// Returns the children of these nodes whose last part the key has.
fn KeyTree.next_level(self, level: [Size], key: Map<Text, Text>) -> List<Size> {
  proved require every node in level { node < @nodes.size }
  claim every child: Size {
    result.has(child) == any node in level { @leads_to(node, child, key) }
  }

  var next = List<Size>()
  for node in level { next.append(@children_matching(node, key)) }

  next
}

spec fn KeyTree.leads_to(self, node: Size, child: Size, key: Map<Text, Text>) -> Bool {
  node < @nodes.size
    and any part, each in @nodes[node].children { each == child and key.get(part.0) == part.1 }
}

// A node can have thousands of children, and a key thousands of parts, so it goes through the
// fewer.
fn KeyTree.children_matching(self, node: Size, key: Map<Text, Text>) -> List<Size> {
  proved require node < @nodes.size
  claim every child: Size { result.has(child) == @leads_to(node, child, key) }

  children = @nodes[node].children
  if children.size <= key.size {
    children.filter_map((part, child) => if key.get(part.0) == part.1 { child } else { none })
  } else {
    key.filter_map((name, value) => children.get((name, value)))
  }
}

// If a node matches, so do those on the way to it.
proof fn KeyTree.has_match_at(self, depth: Int, node: Size, key: Map<Text, Text>) {
  claim if @matches(node, key) and 0 <= depth <= @nodes[node].parts.size {
    any other in 0..@nodes.size { @matches(other, key) and @nodes[other].parts.size == depth }
  }

  decreases node

  if 0 < node < @nodes.size { @has_match_at(depth, @nodes[node].parent, key) }
}

proof fn KeyTree.depth_is_within_number(self, node: Size) {
  require node < @nodes.size
  claim @nodes[node].parts.size <= node
  decreases node

  if node > 0 { @depth_is_within_number(@nodes[node].parent) }
}
