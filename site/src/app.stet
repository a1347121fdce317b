import icons { Icon }
import widgets/shortcuts
import widgets/tooltips
import ./state/commands
import ./state/dialogs
import ./state/play
import ./views/board { Board }
import ./views/census { Census }
import ./views/chart_panel { ChartPanel }
import ./views/message { Message }
import ./views/picker { Picker }
import ./views/print_dialog { PrintDialog }
import ./views/score { Scoreboard }
import ./views/target { Target }
import ./views/toolbar { Toolbar }

view Page() {
  var listener = shortcuts.Listener()

  <div
    class="app dark"
    on.keydown={if @listener.press(event, commands.all) is some(command) { commands.run(command) }}
  >
    <header class="masthead">
      <h1>"Fish " <em>"into"</em> " Birds"</h1>
      <div class="row">
        <button on.click={dialogs.open(:puzzles)}><Icon name={icons.layout_grid}/>"Puzzles"</button>
      </div>
    </header>
    <main>
      <div class="table">
        <Scoreboard/>
        <div class="stage"><Board key={play.chosen}/></div>
        <Message/>
        <Toolbar/>
      </div>
      <aside>
        if play.current.goal is some(goal) { <Target target={goal.target}/> } else { <Census/> }
        <ChartPanel/>
      </aside>
    </main>
    match dialogs.shown {
      some(:puzzles) => <Picker on.close={dialogs.close()}/>
      some(:print) => <PrintDialog on.close={dialogs.close()}/>
      none => {}
    }
    <tooltips.Tooltips/>
  </div>
}
