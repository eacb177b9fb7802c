// Puts columns in an order in which they can be worked out.

import graph

// The formula of `column` mentions `other`.
pub data Mention { column: Size, other: Size }

// Each column mentions the next, and the last mentions the first.
pub data Circle { columns: List<Size> }

pub spec fn Circle.follows(self, mentions: [Mention]) -> Bool {
  @columns.size > 0 and every at, column in @columns {
    mentions.has(Mention { column, other: @columns[(at + 1) % @columns.size] })
  }
}

fn Circle.is_real(self, mentions: [Mention]) -> Bool {
  claim result == @follows(mentions)

  links = Set.of(mentions)
  @columns.size > 0 and every at in 0..@columns.size {
    links.has(Mention { column: @columns[at], other: @columns[(at + 1) % @columns.size] })
  }
}

// Returns every column, each after those that it mentions.
pub fn evaluation_order(count: Size, mentions: [Mention]) -> List<Size> fails Circle {
  claim if succeeds {
    result.size == count and every column in 0..count { result.has(column) }
  }

  claim if succeeds {
    result.all_distinct(column => column) and result.all(column => column < count)
  }

  claim if succeeds {
    every mention in mentions {
      every at in 0..result.size {
        if result[at] == mention.column { result[..at].has(mention.other) }
      }
    }
  }

  claim if fails circle { circle.follows(mentions) }

  needs = graph.Graph.from_edges(count, mentions.map(mention => (mention.column, mention.other)))
    else panic("formulas only mention columns that exist, and under a billion times")
  order = needs.reverse_toposort() catch cycle {
    // The graph package claims nothing of its cycle, so that's checked before anyone is blamed.
    circle = Circle { columns: cycle.nodes.map(node => Size(node)) }
    if not circle.is_real(mentions) { panic("the graph's cycle is a real one") }
    fail circle
  }

  columns = order.map(node => Size(node))
  proof pigeonhole(range_list(0, count), column => column, columns)
  columns
}
