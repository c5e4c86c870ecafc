import ../rules/exchange { Request }
import ../rules/spectrum

fn request_for(scene: Scene) -> Request {
  (from, to) = goal_of(scene) else panic("not a puzzle")
  Request { from, to }
}

test "making room takes two retunes" {
  var network = Scene.make_room.network()
  expect exchange.answer(edit network, request_for(:make_room))?.retunes.size == 2
}

test "the knot is undone by a converter in Larkin, and in no other city" {
  for city in City.all {
    var network = Scene.knot.network()
    expect spectrum.explain(network, :alder, :esker).obstacle == :mismatch(:larkin)
    network.place_converter(city)
    expect (exchange.answer(edit network, request_for(:knot)) is not none) == (city == :larkin)
  }
}
