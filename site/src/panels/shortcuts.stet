// The keys that work anywhere on the page. Those that need the map to have the focus are in
// map.stet.
import widgets/shortcuts { Command, Listener, Sheet }
import ../hand
import ../rules/tools { Tool }
import ../session { Pace }
import ../viewing
import ./help

type Order = choose(Tool?) | undo | toggle(Pace) | step_chart | drop_house | explain

const commands: List<Command<Order>> = [
  Command { id: Order.choose(Tool.reeds), label: "Plant reeds", keys: "1" },
  Command { id: Order.choose(Tool.screen), label: "Set screens", keys: "2" },
  Command { id: Order.choose(Tool.sickle), label: "Cut", keys: "3" },
  Command { id: Order.choose(Tool.rake), label: "Rake mud", keys: "4" },
  Command { id: Order.choose(none), label: "Move the map", keys: "5" },
  Command { id: Order.undo, label: "Undo the last drag", keys: "mod+z" },
  Command { id: Order.toggle(:paused), label: "Pause", keys: "p" },
  Command { id: Order.toggle(:fast), label: "Hurry", keys: "h" },
  Command { id: Order.step_chart, label: "Next chart", keys: "c" },
  Command { id: Order.drop_house, label: "Drop the picked house", keys: "escape" },
  Command { id: Order.explain, label: "Show this sheet", keys: "?" },
]

var listener = Listener()

pub fn hear(key: KeyEvent) {
  order = @listener.press(key, commands) else return
  match order {
    :choose(tool) => hand.choose(tool)
    :undo => hand.undo()
    :toggle(pace) => session.set_pace(if session.pace == pace { :normal } else { pace })
    :step_chart => viewing.step_chart()
    :drop_house => viewing.pick(none)
    :explain => help.open()
  }
}

pub view ShortcutList() {
  <Sheet commands={commands}/>
}
