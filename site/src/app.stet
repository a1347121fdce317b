import widgets/shortcuts
import widgets/tooltips
import ./state/commands
import ./state/play
import ./views/board { Board }
import ./views/chart_panel { ChartPanel }
import ./views/message { Message }
import ./views/score { Scoreboard }
import ./views/target { Target }
import ./views/toolbar { Toolbar }

view Page() {
  var listener = shortcuts.Listener()

  <div
    class="app dark"
    on.keydown={if @listener.press(event, commands.all) is some(command) { commands.run(command) }}
  >
    <header class="masthead">
      <h1>"Fish " <em>"into"</em> " Birds"</h1>
    </header>
    <main>
      <div class="table">
        <Scoreboard/>
        <div class="stage"><Board key={play.place}/></div>
        <Message/>
        <Toolbar/>
      </div>
      <aside>
        if play.current.goal is some(goal) { <Target key={play.place} target={goal.target}/> }
        <ChartPanel/>
      </aside>
    </main>
    <tooltips.Tooltips/>
  </div>
}
