// Puts columns in an order in which they can be worked out.

import graph

// The formula of `column` mentions `other`.
pub data Mention { column: Size, other: Size }

// Each column mentions the next, and the last mentions the first.
pub data Circle { columns: List<Size> }

// Returns every column, each after those that it mentions.
pub fn evaluation_order(count: Size, mentions: [Mention]) -> List<Size> fails Circle {
  claim if succeeds {
    result.size == count and every column in 0..count { result.has(column) }
  }

  claim if succeeds {
    result.all_distinct(column => column) and result.all(column => column < count)
  }

  claim if succeeds {
    every mention in mentions {
      every at in 0..result.size {
        if result[at] == mention.column { result[..at].has(mention.other) }
      }
    }
  }

  needs = graph.Graph.from_edges(count, mentions.map(mention => (mention.column, mention.other)))
    else panic("formulas only mention columns that exist, and under a billion times")
  order = needs.reverse_toposort() catch cycle {
    fail Circle { columns: cycle.nodes.map(node => Size(node)) }
  }

  columns = order.map(node => Size(node))
  proof pigeonhole(range_list(0, count), column => column, columns)
  columns
}
