import icons { Icon }
import ../state/commands { Command }
import ../state/pinning

table icon_of(command: Command) -> icons.Drawing {
  :undo    => icons.undo_2
  :redo    => icons.redo_2
  :restart => icons.rotate_ccw
  :hint    => icons.lightbulb
  :pin     => icons.pin
  :save    => icons.image_down
}

pub view Toolbar() {
  <div class="tools">
    for command in Command.all {
      <button
        class="ghost"
        disabled={not commands.is_available(command)}
        aria-pressed={if command == :pin { some(pinning.is_on) } else { none }}
        data-tip={command.label}
        data-tip-keys={command.keys.upper_ascii()}
        on.click={commands.run(command)}
      >
        <Icon name={icon_of(command)}/>
        {command.label}
      </button>
    }
  </div>
}
