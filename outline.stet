// Numbers the exits of a tree in the order that you'd pass them on a walk around its outline, going
// out along the trunk's left side and coming back along its right.

import ./tree { Tree }

// The numbers of a branch's two exits.
pub data Span { left: Int, right: Int }

// Whether the exits of each fork are between its parent's, and before those of the forks to its
// right.
pub spec fn is_outline(spans: [Span], parents: [Size?]) -> Bool {
  spans.size == parents.size
    and (every span in spans { span.left < span.right })
    and (every fork, parent in parents {
      if parent is some(p) {
        p < fork and spans[p].left < spans[fork].left and spans[fork].right < spans[p].right
      }
    })
    and every later in 0..parents.size {
      every fork in 0..later {
        if are_siblings(parents, fork, later) { spans[fork].right < spans[later].left }
      }
    }
}

spec fn are_siblings(parents: [Size?], a: Int, b: Int) -> Bool {
  parents[a] is not none and parents[a] == parents[b]
}

// Returns the span of each branch, by its number.
pub fn spans_of(tree: Tree) -> List<Span> {
  claim is_outline(result, tree.parents)
  claim every span in result { span.right < 2 * result.size }

  rooms = rooms_for(tree)
  var spans = List<Span>()
  for fork, room in rooms {
    // Each span is as wide as its room, and is placed from its parent's right exit.
    invariant every done, span in spans {
      span.right - span.left == rooms[done].width
        and if tree.parents[done] is some(p) { span.right == spans[p].right - rooms[done].inset }
    }

    invariant every span in spans { span.right < 2 * rooms.size }

    right = if tree.parents[fork] is some(p) { spans[p].right - room.inset } else { room.width }
    spans.push(Span { left: right - room.width, right })
  }

  spans
}

// How far apart a branch's two exits are, and how far its right one is from its parent's.
data Room { width: Int, inset: Int }

// Whether the branches from first on fit inside their parents, and are clear of each other.
spec fn fit_from(first: Int, rooms: [Room], parents: [Size?]) -> Bool {
  rooms.size == parents.size
    and (every room in rooms { room.width > 0 })
    and (every fork in first..parents.size {
      if parents[fork] is some(p) {
        p < fork
          and 0 < rooms[fork].inset
          and rooms[fork].inset + rooms[fork].width < rooms[p].width
      }
    })
    and every later in first..parents.size {
      every fork in first..later {
        if are_siblings(parents, fork, later) {
          rooms[later].inset + rooms[later].width < rooms[fork].inset
        }
      }
    }
}

fn rooms_for(tree: Tree) -> List<Room> {
  claim fit_from(0, result, tree.parents)
  claim every room in result { room.width < 2 * result.size }

  // Forks come after their parent, so going backward, a width is final by the time it's read.
  var rooms = List.filled(tree.parents.size, Room { width: 1, inset: 0 })
  for fork in reverse 0..tree.parents.size {
    // A parent only grows leftward, so the forks that are already placed still fit.
    invariant fit_from(fork, rooms, tree.parents)

    // A fork's room only moves into its parent's, so no width can overflow.
    invariant rooms[..fork].sum(room => room.width + 1) <= 2 * rooms.size

    parent = tree.parents[fork] else continue
    rooms[fork].inset = rooms[parent].width
    rooms[parent].width += rooms[fork].width + 1
  }

  rooms
}
