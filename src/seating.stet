// Divides the members among a given set of books, by minimum-cost flow.
//
// Each unit of flow is a member who is placed. It runs from the source to that member, on to a
// circle whose book they haven't ruled out, and from there to the sink. So the largest flow places
// the most members, and the costs make the cheapest such flow the one with the best Score.
import graph
import ./month { Book, Month, Rating, Reader, max_rating }
import ./plan { Plan }
import ./score { change_between, rating_in }
import ./welfare { has_lawful_sizes, is_readable, reads_only }

// The members' nodes follow these two, and then come the circles'.
const source = 0
const sink = 1
const first_member = 2

// An edge from a member to a circle has the seat that it stands for.
data Edge { from: Int, to: Int, capacity: Int, cost: Int = 0, seat: (Reader, Book)? = none }

// Returns the best plan that has a circle for each of these books and for no other, or none if the
// circles can't all reach the minimum size.
pub fn seat_readers(month: Month, books: [Book], old_plan: Plan) -> Plan? {
  // Whatever the flow does, nobody gets a book that they ruled out, or one that isn't among these.
  claim if result is some(plan) { is_readable(plan, month) and reads_only(plan, books) }
  claim if result is some(plan) {
    every book in books { plan.seats.has(book) }
  }

  claim if result is some(plan) { has_lawful_sizes(plan, books, month) }

  if books.size > month.members.size / month.limits.min_size { return none }

  edges = edges_for(month, books, old_plan)
  node_count = first_member + month.members.size + books.size
  network = graph.Network.from_edges(node_count, edges.map(edge => (edge.from, edge.to)))
    else panic("every edge joins two of the nodes")
  capacities = edges.map(edge => u32(edge.capacity))
  costs = edges.map(edge => u32(edge.cost))
  flow = network.min_cost_flow(source, sink, capacities, costs, month.members.size)

  var plan = Plan { seats: List.filled(month.members.size, none) }
  for index, edge in edges {
    if flow.edge_flows[index] > 0 and edge.seat is some((reader, book)) {
      plan.seats[reader] = book
    }
  }

  for book in books {
    size = plan.circle_size(book)
    if size < month.limits.min_size { return none }
    if size > month.limits.max_size { panic("the flow gave a plan that breaks the rules") }
  }

  plan
}

spec fn is_offered(edge: Edge, month: Month, books: [Book]) -> Bool {
  if edge.seat is some((reader, book)) {
    reader < month.members.size and books.has(book) and month.members[reader].would_read(book)
  } else {
    true
  }
}

fn edges_for(month: Month, books: [Book], old_plan: Plan) -> List<Edge> {
  claim every edge in result { is_offered(edge, month, books) }

  prices = Prices.new(books.size)
  most_missed = month.members.map(member => member.missed_months).max() else 0
  first_circle = first_member + month.members.size
  var edges = List<Edge>()
  for reader, member in month.members {
    from = first_member + reader
    placing_cost = (most_missed - member.missed_months) * prices.missed_month
    edges.push(Edge { from: source, to: from, capacity: 1, cost: placing_cost })
    old_rating = rating_in(old_plan, month, reader)
    for index, book in books {
      rating = member.ratings[book] else continue
      cost = prices.seat(rating, old_rating)
      edges.push(Edge { from, to: first_circle + index, capacity: 1, cost, seat: (reader, book) })
    }
  }

  needed = month.limits.min_size
  spare = min(month.limits.max_size, month.members.size) - needed
  for from in first_circle..first_circle + books.size {
    edges.push(Edge { from, to: sink, capacity: needed })
    edges.push(Edge { from, to: sink, capacity: spare, cost: prices.spare_seat })
  }

  edges
}

// A reader's loss costs 1, and a point of rating much more. A seat beyond a circle's minimum costs
// most of all, so every circle reaches its minimum if there's any way to. Placing a member costs as
// much for each month that they've missed fewer than the unluckiest.
data Prices { rating_point: Int, missed_month: Int, spare_seat: Int }

// A flow is the cheapest if no cycle of moves improves it, and such a cycle need only enter each
// circle once. So a price outweighs those below it if it's more than that many of them.
//
// A missed month is never traded for a spare seat. That cycle would pass both the source and the
// sink, and the largest flow leaves no path from one to the other.
fn Prices.new(circle_count: Size) -> Prices {
  claim result.rating_point > circle_count
  claim every rating: Rating {
    every old_rating: Rating? {
      result.spare_seat > circle_count * result.seat(rating, old_rating)
        and result.missed_month > circle_count * result.seat(rating, old_rating)
    }
  }

  rating_point = circle_count + 1
  dearest_seat = max_rating * rating_point + 1
  top_price = circle_count * dearest_seat + 1
  Prices { rating_point, missed_month: top_price, spare_seat: top_price }
}

// Someone who loses by being left out has no flow to charge for it. So the 1 is charged on every
// seat that doesn't prevent a loss, which comes to the same among flows of one size.
fn Prices.seat(self, rating: Rating, old_rating: Rating?) -> Int {
  claim 0 <= result - (max_rating - rating) * @rating_point <= 1

  prevents_loss = old_rating is not none and change_between(old_rating, rating) != :lost
  (max_rating - rating) * @rating_point + Int(not prevents_loss)
}
