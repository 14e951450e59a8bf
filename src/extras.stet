// Finds the loose punctuation and the unsung text that stand beside singing. That depends on a
// node's siblings, so it's done once the whole body has been read.
import ./document { Node }

pub fn classify(edit node: Node) {
  if not node.holds_singing { return }

  for edit child in node.children {
    if child.holds_singing {
      classify(edit child)
    } else if child.kind is :container(:span) and child.voice.layer is :unsung {
      child.extra = :unsung_text
    } else {
      loosen(edit child)
    }
  }
}

// This node is beside singing, and has none. So its marks are loose, if there are only styling
// spans around them. A reading's marks stay part of the reading.
fn loosen(edit node: Node) {
  if node.kind is :text(marks) {
    node.kind = :loose_punctuation(marks)
  } else if node.is_styling_span() and node.voice.layer is not :unsung {
    for edit child in node.children { loosen(edit child) }
    if are_just_punctuation(node.children) { node.extra = :punctuation }
  }
}

// Any other span among them, even an empty one, has to be timed in its own right.
fn are_just_punctuation(nodes: [Node]) -> Bool {
  nodes.any(node => node.kind is :loose_punctuation(_) | :container(_))
    and nodes.all(node => node.kind is not :container(_) or node.extra == :punctuation)
}
