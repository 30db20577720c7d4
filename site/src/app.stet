// A street works calendar. rules/ has the rules as plain functions, state/ has what the page
// remembers, and views/ has what it draws.
import widgets/dialog
import widgets/shortcuts
import widgets/tabs
import widgets/toasts
import widgets/tooltips
import ./state/commands
import ./state/desk
import ./state/focus
import ./state/office
import ./views/calendar { Calendar }
import ./views/comparison_page { ComparisonPage }
import ./views/jobs_page { JobsPage }
import ./views/letters_page { LettersPage }
import ./views/masthead { Masthead }
import ./views/open_form { OpenForm }
import ./views/side_panel { SidePanel }

view Page() {
  var listener = shortcuts.Listener()

  <div on.keydown={if @listener.press(event, commands.all) is some(id) { commands.run(id) }}>
    <Masthead/>
    <main>
      if desk.is_unreadable {
        <p class="alert danger unreadable" role="alert">
          <span>
            "The plan that this browser had saved can't be read, so this is the example town. Any change will replace it. "
            <button class="link" on.click={office.save_unreadable_file()}>
              "Download what was saved"
            </button>
          </span>
        </p>
      }
      <tabs.Tabs
        id="screens"
        aria-label="Screens"
        items={focus.Screen.all}
        selected={focus.screen}
        on.select={focus.show_screen(value)}
      >
        view label(screen) { {screen.label} }
      </tabs.Tabs>
      <tabs.Panel id="screens">
        match focus.screen {
          :calendar => <div class="workspace"><Calendar/><SidePanel/></div>
          :jobs => <JobsPage/>
          :comparison => <ComparisonPage/>
          :letters => <LettersPage/>
        }
      </tabs.Panel>
    </main>
    <OpenForm/>
    <dialog.ConfirmDialog/>
    <toasts.ToastList/>
    <tooltips.Tooltips/>
  </div>
}
