// Turns a request into an order, for tests and timing.

import makeorbuy { Line, Order, Request }

// These lines take the place of the request's wants.
pub fn order_with_lines(request: Request, lines: [Line]) -> Order {
  Order { recipes: request.recipes, prices: request.prices, stock: request.stock, lines }
}

// A line for each want, between these.
pub fn order_of(request: Request, first: [Line] = [], last: [Line] = []) -> Order {
  order_with_lines(request, first + request.wants.map((item, wanted) => Line(item, wanted)) + last)
}
