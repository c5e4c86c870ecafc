// The button beside Connect, which shows the color that's chosen and opens a list of them all.
import icons { Icon }
import widgets/floating
import widgets/menus
import ../rules/optics { Color }
import ./chart { ink_of }
import ./game
import ./tools
import ./wording { title_of }

const placement = floating.Placement { side: :top, gap: 8 }

// A city that has been picked goes on waiting for its second.
pub fn open() {
  if tools.hand.tool != :connect { tools.choose(:connect) }
  menus.open_menu("color")
}

// With another tool this keeps its place, so that the tools don't shift under a finger.
pub view ColorMenu() {
  <menus.Menu
    id="color"
    aria-label="Color: {title_of(game.chosen_color)}"
    popup_label="Colors"
    popup_class="colors"
    placement={placement}
    disabled={tools.hand.tool != :connect}
  >
    view label() {
      <Named choice={game.chosen_color}/>
      <Icon name={icons.chevron_up}/>
    }
    <Choice choice={none}/>
    for color in Color.all key color {
      <Choice choice={color}/>
    }
  </menus.Menu>
}

view Choice(choice: Color?) {
  <menus.RadioItem
    checked={game.chosen_color == choice}
    aria-keyshortcuts={title_of(choice).first_bytes(1)}
    on.click={game.choose_color(choice)}
  >
    <Named choice={choice}/>
  </menus.RadioItem>
}

view Named(choice: Color?) {
  <i
    class="dot"
    class.any={choice is none}
    style.background-color={choice.map(color => ink_of(color))}
  ></i>
  <span>{title_of(choice)}</span>
}
