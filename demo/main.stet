// Shrinks a generated order workflow, and asks why two of its similar steps were kept apart.

import bisim { Graph, minimize }

// The package knows nodes by number, so the caller keeps their names.
type Workflow { names: List<Text> = [], graph: Graph<Text, Text> = Graph<Text, Text>.new() }

fn Workflow.add_step(edit self, name: Str, status: Str) -> Int {
  @names.push(name)
  @graph.add_node(status)
}

// Adds the steps for one way of ordering, and returns the first.
fn Workflow.add_channel(edit self, channel: Str, has_refunds: Bool) -> Int {
  cart = @add_step("{channel} cart", "open")
  paid = @add_step("{channel} paid", "open")
  shipped = @add_step("{channel} shipped", "closed")
  @graph.add_edge(cart, "pay", paid)
  @graph.add_edge(paid, "ship", shipped)
  if has_refunds {
    @graph.add_edge(shipped, "refund", @add_step("{channel} refunded", "closed"))
  }

  cart
}

fn main() {
  var workflow = Workflow {}
  web = workflow.add_channel("web", has_refunds: true)
  app = workflow.add_channel("app", has_refunds: true)
  phone = workflow.add_channel("phone", has_refunds: false)

  minimized = minimize(workflow.graph)
  Console.print("{workflow.names.size} steps shrink to {minimized.graph.nodes.size}:")
  for group, members in minimized.groups() {
    names = members.map(step => workflow.names[step]).join(", ")
    moves = minimized.graph.nodes[group].moves.map(move => "; {move.label} -> {move.to}").join("")
    Console.print("  {group}: {names}{moves}")
  }

  for other in [app, phone] {
    (first, second) = (workflow.names[web], workflow.names[other])
    if minimized.distinguish(web, other) is some(test) {
      Console.print("{first} passes this test, and {second} fails it:\n  {test}")
    } else {
      Console.print("{first} and {second} behave alike.")
    }
  }
}
