// A list of the map's beams and fibers, so that the keyboard can pick one too.
import widgets/shortcuts { Command }
import widgets/toasts
import ../rules/network { Beam, BeamId }
import ../rules/optics { Fiber }
import ./game

type Choice = show(BeamId) | remove(Fiber)

// The list is made as it opens, so that traffic doesn't shift it under a person's fingers.
var choices: List<Command<Choice>>? = none

pub fn open() {
  beams = game.world.network.beams.map((id, beam) => Command {
    id: Choice.show(id),
    label: "Show the {name_of(beam)}{if game.world.is_yours(id) { " (yours)" } else { "" }}",
  })

  fibers = game.world.network.fibers.map(fiber => Command {
    id: Choice.remove(fiber),
    label: "Remove the fiber between {fiber.first.title} and {fiber.second.title}",
  })

  @choices = beams.sorted_by(choice => choice.label[..]) + fibers
}

// No two beams leave by the same fiber in the same color, so no two have the same name.
fn name_of(beam: Beam) -> Text {
  name = "{beam.hops[0].color.name} beam from {beam.from.title} to {beam.to.title}"
  passed = beam.hops[1..].map(hop => hop.from.title)
  if passed.is_empty() { name } else { "{name}, by {passed.join(", ")}" }
}

fn run(choice: Choice) {
  match choice {
    :show(id) if game.world.network.beams.has(id) => game.inspect(id)
    :remove(fiber) if game.world.network.fibers.has(fiber) => game.remove_fiber(fiber)
    else => toasts.show("That's no longer on the map.")
  }
}

pub view Finder() {
  if @choices is some(commands) {
    <shortcuts.Palette commands={commands} on.run={run(value)} on.close={@choices = none}/>
  }
}
