// The row of tools under the map, and a line that says what the chosen one does next.
import icons { Icon }
import ../rules/network { converter_supply }
import ../rules/optics { Fiber }
import ../world/hand { Hand, Tool }
import ../world/ribbons { glass_for }
import ./colors { ColorMenu }
import ./game
import ./tools

table icon_of(tool: Tool) -> icons.Drawing {
  :connect   => icons.zap
  :fiber     => icons.spline
  :converter => icons.triangle
  :remove    => icons.scissors
}

fn hint_for(hand: Hand) -> Text {
  match (hand.tool, hand.anchor, hand.target) {
    (:connect, none, :fiber(_, some(_))) => "Pick this beam to see its spectrum, or to hang it up."
    (:connect, none, _) => "Drag from one city to another to request a connection."
    (:connect, some(from), _) => "Connect {from.title} to which city?"
    (:fiber, none, _) => "Drag from one city to another to lay a fiber."
    (:fiber, some(from), :city(to)) if from != to => "A fiber from {from.title} to {to.title} takes {glass_for(Fiber.between(from, to)).with_commas()} km of glass."
    (:fiber, some(from), _) => "Lay a fiber from {from.title} to which city?"
    (:converter, _, _) => "Pick a city to place a converter, or to take one back."
    (:remove, _, _) => "Pick a fiber or a converter to remove. Its beams are redialed."
  }
}

pub view Toolbar() {
  <footer class="tools">
    <p class="hint" role="status">{hint_for(tools.hand)}</p>
    <div class="segmented" role="group" aria-label="Tool">
      for tool in Tool.all key tool {
        <button
          aria-label={tool.title}
          aria-pressed={tools.hand.tool == tool}
          on.click={tools.choose(tool)}
        >
          <Icon name={icon_of(tool)}/>
          <span>{tool.title}</span>
          if tool == :fiber { <small>"{game.world.glass.with_commas()} km"</small> }
          if tool == :converter {
            <small>"{converter_supply - game.world.network.converters.size} left"</small>
          }
        </button>
        if tool == :connect { <ColorMenu/> }
      }
    </div>
  </footer>
}
