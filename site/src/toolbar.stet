// The buttons at the top right, and the keys that do the same things.
import icons { Icon }
import widgets/shortcuts { Command, Listener }
import widgets/tooltips { Tooltips }
import ./session
import ./sound

pub type Tool = restart | show_me | levels | mute | help

pub const tools: List<Command<Tool>> = [
  Command { id: :restart, label: "Restart", keys: "r" },
  Command { id: :show_me, label: "Show me how", keys: "v" },
  Command { id: :levels, label: "Levels", keys: "l" },
  Command { id: :mute, label: "Mute", keys: "m" },
  Command { id: :help, label: "Pause and help", keys: "p" },
]

var listener = Listener()

pub fn hear(event: KeyEvent) {
  if not event.repeat and @listener.press(event, tools) is some(tool) { run(tool) }
}

fn run(tool: Tool) {
  match tool {
    :restart => session.restart()
    :show_me => session.watch()
    :levels => session.open(:levels)
    :mute => sound.toggle()
    :help if session.menu == :help => session.close_menu()
    :help => session.open(:help)
  }
}

pub view Toolbar() {
  <div class="toolbar">
    for tool in tools key tool.label {
      <button
        class="ghost icon"
        aria-label={tool.label}
        aria-pressed={if tool.id == :mute { some(sound.is_muted) } else { none }}
        data-tip={tool.label}
        data-tip-keys={tool.keys.upper_ascii()}
        on.click={run(tool.id)}
      >
        match tool.id {
          :restart => <Icon name={icons.rotate_ccw}/>
          :show_me => <Icon name={icons.eye}/>
          :levels => <Icon name={icons.map}/>
          :mute => <Icon name={if sound.is_muted { icons.volume_x } else { icons.volume_2 }}/>
          :help => <Icon name={icons.pause}/>
        }
      </button>
    }
    <Tooltips/>
  </div>
}
