import icons { Icon }
import widgets/dialog
import widgets/shortcuts
import widgets/tooltips
import ./state/album
import ./state/commands
import ./state/dialogs
import ./state/links
import ./state/play
import ./state/sound
import ./views/album_dialog { AlbumDialog }
import ./views/board { Board }
import ./views/census { Census }
import ./views/chart_panel { ChartPanel }
import ./views/help { Help }
import ./views/message { Message }
import ./views/picker { Picker }
import ./views/save_dialog { SaveDialog }
import ./views/scoreboard { Scoreboard }
import ./views/target { Target }
import ./views/toolbar { Toolbar }

// No entry is removed without a yes.
claim before album.remove(_) { dialog.confirm returned true }

view Page() {
  var listener = shortcuts.Listener()

  <div
    class="app dark"
    on.keydown={
      command = @listener.press(event, commands.all) else return

      // Holding P would leave Pin on or off by chance.
      if command != :pin or not event.repeat { commands.run(command) }
    }
  >
    <Masthead/>
    <main>
      <div class="table">
        <Scoreboard/>
        <div class="stage"><Board key={play.chosen}/></div>
        // These are under the floor, so that it stays still as they come and go.
        if links.was_refused {
          <p class="alert warning" role="alert">"This link doesn't hold a puzzle."</p>
        }
        if album.has_failed {
          <p class="alert warning" role="alert">"This browser couldn't save your album game."</p>
        }
        <Message/>
        <Toolbar/>
      </div>
      <aside>
        if play.current.goal is some(goal) { <Target target={goal.target}/> } else { <Census/> }
        <ChartPanel/>
      </aside>
    </main>
    match dialogs.shown {
      some(:puzzles) => <Picker on.close={dialogs.close()}/>
      some(:album) => <AlbumDialog on.close={dialogs.close()}/>
      some(:save) => <SaveDialog on.close={dialogs.close()}/>
      some(:help) => <Help on.close={dialogs.close()}/>
      none => {}
    }
    <dialog.ConfirmDialog/>
    <tooltips.Tooltips/>
  </div>
}

view Masthead() {
  <header class="masthead">
    <h1>"Fish " <em>"into"</em> " Birds"</h1>
    <p class="muted tagline">
      "Every bump is a neighbor's dent. Push them until the school takes wing."
    </p>
    <div class="menu">
      <button
        class="ghost icon"
        aria-label="Sound"
        aria-pressed={sound.is_on}
        data-tip="Sound"
        on.click={sound.toggle()}
      >
        <Icon name={if sound.is_on { icons.volume_2 } else { icons.volume_x }}/>
      </button>
      <button
        class="ghost icon"
        aria-label="How to play"
        data-tip="How to play"
        on.click={dialogs.open(:help)}
      >
        <Icon name={icons.circle_question_mark}/>
      </button>
      <button on.click={dialogs.open(:puzzles)}><Icon name={icons.layout_grid}/>"Puzzles"</button>
      <button on.click={dialogs.open(:album)}><Icon name={icons.book_image}/>"Album"</button>
    </div>
  </header>
}
