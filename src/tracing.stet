// The commands that trace, show and erase routes.
part of app

pub fn App.start_route(edit self, traffic: Traffic) {
  // allow(slow-guard): the path has one tile
  @mode = :tracing(Route { traffic, path: [@settle_on_tile()] })
}

// Moves the cursor, along with any route that's being traced. A route can't pass a wall. It can
// skip a grade, so that the engineer can trace what really happens.
pub fn App.walk(edit self, direction: Direction) {
  :tracing(route) = @mode else return @move(direction)
  from = @cursor.near_tile()
  to = from.step(direction)
  obstacle = routes.obstacle(@drawing(), route.traffic, Edge.between(from, to))
  if obstacle == :no_door { fail Refusal.wall_in_the_way }
  if obstacle == :staff_through_hatch { fail Refusal.hatch_too_small }
  @move(direction)
  if edit @mode is :tracing(traced) { traced.step_to(to) }
}

pub fn App.step_back(edit self, route: Route) {
  if route.path.size == 1 { return }
  path = route.path[..route.path.size - 1]
  @cursor = :tile(path[path.size - 1])
  @mode = :tracing(Route { traffic: route.traffic, path })
}

pub fn App.finish_route(edit self, route: Route) {
  if route.path.size == 1 { fail Refusal.needs_step }
  @change(drawing => drawing.routes.push(route))
  @shown_route = @drawing().routes.size - 1
  @mode = :moving
}

// Shows each route in turn, and then none. Their flags are shown regardless.
pub fn App.show_next_route(edit self) {
  if @drawing().routes.is_empty() { fail Refusal.no_routes }
  next = if @shown_route is some(shown) { shown + 1 } else { 0 }
  @shown_route = if next < @drawing().routes.size { next } else { none }
}

pub fn App.erase_route(edit self) {
  shown = @shown_route.take() else fail Refusal.needs_route
  @change(drawing => _ = drawing.routes.remove(shown))
}

pub fn App.route_on_screen(self) -> Route? {
  if @mode is :tracing(route) { route } else { @drawing().routes[try @shown_route] }
}
