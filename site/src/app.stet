import icons { Icon }
import widgets/dialog
import widgets/shortcuts
import widgets/tabs
import widgets/toasts
import widgets/tooltips
import ./state/desk
import ./state/drag
import ./state/focus
import ./state/forms
import ./views/comparison_page { ComparisonPage }
import ./views/jobs_page { JobsPage }
import ./views/letters_page { LettersPage }
import ./views/office_menu { OfficeMenu }
import ./views/open_form { OpenForm }
import ./views/calendar { Calendar }
import ./views/side_panel { SidePanel }
import ./views/scoreboard { Scoreboard }

type Command = undo | redo | let_go

const commands = [
  shortcuts.Command { id: Command.undo, label: "Undo", keys: "mod+z" },
  shortcuts.Command { id: Command.redo, label: "Redo", keys: "mod+shift+z" },
  shortcuts.Command { id: Command.let_go, label: "Cancel a drag, or close a job", keys: "escape" },
]

fn run(command: Command) {
  was_dragging = drag.is_dragging
  drag.cancel()
  match command {
    :undo => desk.undo_change()
    :redo => desk.redo_change()
    :let_go => if not was_dragging { focus.select(none) }
  }
}

view Page() {
  var listener = shortcuts.Listener()

  <div class="app" on.keydown={if @listener.press(event, commands) is some(id) { run(id) }}>
    <header class="masthead dark">
      <div class="top">
        <h1><span class="sign"><Icon name={icons.shovel}/></span>"Dig the Street Once"</h1>
        <button
          class="ghost icon"
          aria-label="Undo"
          data-tip="Undo"
          disabled={not desk.can_undo}
          on.click={run(:undo)}
        >
          <Icon name={icons.undo_2}/>
        </button>
        <button
          class="ghost icon"
          aria-label="Redo"
          data-tip="Redo"
          disabled={not desk.can_redo}
          on.click={run(:redo)}
        >
          <Icon name={icons.redo_2}/>
        </button>
        <OfficeMenu/>
        if desk.saved.streets.first() is some(street) {
          <button class="primary" on.click={forms.open(:job(street.id, none))}>
            <Icon name={icons.plus}/>"Add job"
          </button>
        } else {
          <button class="primary" on.click={forms.open(:street(none))}>
            <Icon name={icons.plus}/>"Add the first street"
          </button>
        }
      </div>
      <Scoreboard/>
    </header>
    <main>
      if desk.is_unreadable {
        <p class="alert danger unreadable" role="alert">
          "The plan that this browser had saved can't be read, so this is the example town."
        </p>
      }
      <tabs.Tabs
        id="screens"
        aria-label="Screens"
        items={focus.Screen.all}
        selected={focus.screen}
        on.select={focus.show_screen(value)}
      >
        view label(screen) { {screen.label} }
      </tabs.Tabs>
      <tabs.Panel id="screens">
        match focus.screen {
          :calendar => <div class="workspace"><Calendar/><SidePanel/></div>
          :jobs => <JobsPage/>
          :comparison => <ComparisonPage/>
          :letters => <LettersPage/>
        }
      </tabs.Panel>
    </main>
    <OpenForm/>
    <dialog.ConfirmDialog/>
    <toasts.ToastList/>
    <tooltips.Tooltips/>
  </div>
}
