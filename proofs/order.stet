// Why a stable sort by laying rank gives the order that its rules ask for.

part of board

proof fn sorting_gives_order(board: Board, order: [Wire]) {
  require is_permutation(order, board.wires.values())
  require order.sorted((a, b) => board.ranks_before(a, b))
  require keeps_ties(order, board.wires.values(), (a, b) => board.ranks_before(a, b))
  claim order.all_distinct(wire => wire.name) by {
    permutation_distinct(order, board.wires.values(), wire => wire.name)
  }

  // Jumpers rank last, and ordinary wires rank by their exits.
  claim every later in 0..order.size {
    every earlier in 0..later {
      if order[later].jumper is none {
        order[earlier].jumper is none
          and never_cross(board.tree, order[earlier], order[later])
          and leave_exits_clear(order[earlier], order[later])
      }
    }
  } by {
    if order[later].jumper is none {
      sorted_wires_never_cross(board.tree, spans_of(board.tree), order[earlier], order[later])
    }
  }

  // The sort is stable, so wires of one rank stay in the order that they were added.
  claim every later in 0..order.size {
    every earlier in 0..later {
      board.is_laid_before(order[earlier], order[later])
        and if share_rank(order[earlier], order[later]) {
          appears_before(board.wires.values(), order[earlier], order[later])
        }
    }
  } by {
    tied_items_kept_order(order, board.wires.values(), earlier, later, (a, b) => {
      board.ranks_before(a, b)
    })
  }
}

spec fn Board.ranks_before(self, a: Wire, b: Wire) -> Bool {
  laying_rank(@tree, spans_of(@tree), a) < laying_rank(@tree, spans_of(@tree), b)
}

proof fn sorted_wires_never_cross(tree: Tree, spans: [Span], on_left: Wire, on_right: Wire) {
  require is_outline(spans, tree.parents), fits(tree, on_left), fits(tree, on_right)
  require on_left.jumper is none, on_right.jumper is none
  require exit_number(tree, spans, on_left) <= exit_number(tree, spans, on_right)
  claim never_cross(tree, on_left, on_right)
  claim leave_exits_clear(on_left, on_right)

  prove every a, branch in on_left.route {
    every b, other in on_right.route {
      if branch == other { way_out(tree, on_left, a) <= way_out(tree, on_right, b) }
    }
  } by {
    if branch == other { ways_out_follow_exits(tree, spans, on_left, a, on_right, b) }
  }
}
