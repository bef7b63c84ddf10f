import icons { Icon }
import widgets/dialog
import widgets/shortcuts
import widgets/tabs
import widgets/toasts
import widgets/tooltips
import ./about { About, AboutButton }
import ./document
import ./drawing/shades { Textures }
import ./file_menu { FileMenu }
import ./parts/screen as parts { PartsScreen }
import ./refusals { Refusals }
import ./screens { Screen }
import ./setups/pointer
import ./setups/screen as setups { SetupsScreen }
import ./sheet/screen as sheet { SheetScreen }
import ./unreadable { UnreadableWarning }
import ./wall/editor
import ./wall/pen
import ./wall/screen as wall { WallScreen }

type Command = undo | redo | let_go | erase

const commands: List<shortcuts.Command<Command>> = [
  shortcuts.Command { id: :undo, label: "Undo", keys: "mod+z" },
  shortcuts.Command { id: :redo, label: "Redo", keys: "mod+shift+z" },
  shortcuts.Command { id: :redo, label: "Redo", keys: "mod+y" },
  shortcuts.Command { id: :let_go, label: "Cancel a drag", keys: "escape" },
  shortcuts.Command { id: :erase, label: "Erase", keys: "delete" },
  shortcuts.Command { id: :erase, label: "Erase", keys: "backspace" },
]

fn run(command: Command) {
  match command {
    :undo => document.step_back()
    :redo => document.step_forward()
    :let_go => if screens.current == :wall { pen.let_go() } else { pointer.cancel() }
    :erase => if screens.current == :wall { editor.erase_selected() }
  }
}

view Page() {
  var listener = shortcuts.Listener()

  <div
    class="app"
    on.keydown={if @listener.press(event, commands) is some(command) { run(command) }}
  >
    <Masthead/>
    <main>
      <UnreadableWarning/>
      <tabs.Panel id="screens">
        match screens.current {
          :wall => <WallScreen/>
          :parts => <PartsScreen/>
          :setups => <SetupsScreen/>
          :sheet => <SheetScreen/>
        }
      </tabs.Panel>
    </main>
    <About/>
    <Textures/>
    <dialog.ConfirmDialog/>
    <Refusals/>
    <toasts.ToastList/>
    <tooltips.Tooltips/>
  </div>
}

view Masthead() {
  <header class="masthead">
    <div class="name">
      <img src="/icon.svg" alt="" width="36" height="36"/>
      <hgroup><h1>"Mural Scaffold Planner"</h1><p>{document.project.title}</p></hgroup>
    </div>
    <tabs.Tabs
      id="screens"
      aria-label="Steps"
      items={Screen.all}
      selected={screens.current}
      on.select={screens.go_to(value)}
    >
      view label(screen) {
        <span class="count" aria-hidden="true">{Int(screen) + 1}</span>{screen.label}
      }
    </tabs.Tabs>
    <div class="actions">
      <button
        class="ghost icon"
        aria-label="Undo"
        data-tip="Undo"
        disabled={not document.can_undo}
        on.click={run(:undo)}
      >
        <Icon name={icons.undo_2}/>
      </button>
      <button
        class="ghost icon"
        aria-label="Redo"
        data-tip="Redo"
        disabled={not document.can_redo}
        on.click={run(:redo)}
      >
        <Icon name={icons.redo_2}/>
      </button>
      <AboutButton/>
      <FileMenu/>
    </div>
  </header>
}
