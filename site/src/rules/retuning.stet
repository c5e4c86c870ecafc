// Looks for beams to retune, so that a blocked request fits. This is proved to return, but not to
// be right: it only proposes a plan, and the network checks each step of that.
import ./cities { City }
import ./network { BeamId, Network, Retune }
import ./optics { Color, Fiber, Hop, color_count }
import ./routes { Route }
import ./search

part sweep

const routes_to_try = 4

// A beam that's in the way may push others out of its own way, but those may push no further.
const deepest_chain = 2

// The retunes have to be made in this order, and then `hops` are free.
pub data Plan { retunes: List<Retune>, hops: List<Hop> }

// The part of a beam from one converter or end to the next, which has to be retuned as a whole.
// `start` is the position of its first hop in the beam.
type Stretch { beam: BeamId, start: Size, fibers: List<Fiber>, color: Color }
  claim @start + @fibers.size <= Size.largest()

type Move { stretch: Size, from: Color, to: Color }

// A scratch copy of who has which color, on which moves are tried and undone. `reserved` has what's
// been cleared for the new beam.
type Board {
  stretches: List<Stretch> = [],
  owners: Map<(Fiber, Color), Size> = Map(),
  reserved: Set<(Fiber, Color)> = Set(),
  moves: List<Move> = [],
}
  claim every _, stretch in @owners { stretch < @stretches.size }
  claim every move in @moves { move.stretch < @stretches.size }

// Of the plans that are found along the shortest routes, this is the one with the fewest retunes
// and fibers together. If there are none, the sweep looks everywhere else. The new beam gets only
// colors from the `palette`, though the others may move to any.
pub fn plan(network: Network, from: City, to: City, palette: [Color] = Color.all) -> Plan? {
  // The recursion is never more than five calls deep, as its `decreases` lines show.
  claim never panics except ["deep recursion"]
  claim terminates

  // No retune makes room on a fiber that's full.
  shortest = routes.shortest_few(network.fibers_with_room(), from, to, routes_to_try)
  if shortest.is_empty() { return none }

  board = Board.of(network)
  plans = shortest.filter_map(route => plan_along(board, route, network.converters, palette))
  if plans.is_empty() { return sweep(network, board.stretches, from, to, palette) }
  plans.min_by(found => found.retunes.size + found.hops.size)
}

fn plan_along(take board: Board, route: Route, converters: [City], palette: [Color]) -> Plan? {
  var hops = List<Hop>()
  for piece in route.stretches(converters) {
    color = try board.reserve_cheapest(piece.fibers(), palette)
    hops.extend(piece.hops(color))
  }

  Plan { retunes: board.moves.map(move => board.stretches[move.stretch].retune_to(move.to)), hops }
}

fn Stretch.retune_to(self, color: Color) -> Retune {
  Retune { beam: @beam, start: @start, end: @start + @fibers.size, color }
}

fn Board.of(network: Network) -> Board {
  var board = Board {}
  for id, beam in network.beams {
    var start = 0
    pieces = beam.route().stretches(network.converters)
    for at, piece in pieces {
      invariant start == pieces[..at].sum(done => done.stops.size - 1)

      stretch = Stretch { beam: id, start, fibers: piece.fibers(), color: beam.hops[start].color }
      for fiber in stretch.fibers { board.owners[(fiber, stretch.color)] = board.stretches.size }
      start += stretch.fibers.size
      board.stretches.push(stretch)
    }
  }

  board
}

// Clears the color that takes the fewest moves on these fibers, and keeps it for the new beam.
fn Board.reserve_cheapest(edit self, fibers: [Fiber], palette: [Color]) -> Color? {
  var costs = List<(Size, Color)>()
  for color in palette {
    mark = @moves.size
    if @clear(fibers, color, []) { costs.push((@moves.size, color)) }
    @undo_to(mark)
  }

  (_, color) = try costs.min_by(((cost, _)) => cost)
  _ = @clear(fibers, color, [])
  for fiber in fibers { @reserved.add((fiber, color)) }
  color
}

// Moves every beam off this color on these fibers, or else changes nothing and returns false.
// `pending` has the colors that the callers are still clearing, which no beam may move into.
fn Board.clear(edit self, fibers: [Fiber], color: Color, pending: [Color]) -> Bool {
  require pending.size <= deepest_chain
  claim @stretches.size == old @stretches.size
  decreases 2 * (deepest_chain - pending.size)

  if fibers.any(fiber => @reserved.has((fiber, color))) { return false }
  mark = @moves.size
  for fiber in fibers {
    blocker = copy @owners.get((fiber, color)) else continue
    if pending.size == deepest_chain or not @move_aside(blocker, pending + [color]) {
      @undo_to(mark)
      return false
    }
  }

  true
}

// Finds another color for a stretch, trying first those that have the fewest beams in the way.
fn Board.move_aside(edit self, stretch: Size, pending: [Color]) -> Bool {
  require stretch < @stretches.size and pending.size <= deepest_chain
  claim @stretches.size == old @stretches.size
  decreases 2 * (deepest_chain - pending.size) + 1

  Stretch { fibers, color: from, .. } = copy @stretches[stretch]
  choices = Color.all
    .filter(color => not pending.has(color))
    .sorted_by(color => fibers.count(fiber => @owners.has((fiber, color))))
  for to in choices {
    if @clear(fibers, to, pending) {
      @recolor(stretch, to)
      @moves.push(Move { stretch, from, to })
      return true
    }
  }

  false
}

fn Board.recolor(edit self, stretch: Size, color: Color) {
  require stretch < @stretches.size

  for fiber in @stretches[stretch].fibers {
    _ = @owners.swap_remove((fiber, @stretches[stretch].color))
    @owners[(fiber, color)] = stretch
  }

  @stretches[stretch].color = color
}

fn Board.undo_to(edit self, mark: Size) {
  while @moves.size > mark and @moves.pop() is some(move) { @recolor(move.stretch, move.from) }
}
