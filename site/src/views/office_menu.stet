import icons { Icon }
import widgets/menus
import ../rules/register { Register }
import ../state/desk
import ../state/forms
import ../state/office

pub view OfficeMenu() {
  <menus.Menu class="ghost" aria-label="Office">
    view label() {
      <Icon name={icons.menu}/><span class="wide-only">"Office"</span>
    }
    <menus.MenuItem on.click={forms.open(:policy(desk.saved.office, desk.saved.policy))}>
      "Office policy…"
    </menus.MenuItem>
    <menus.MenuItem on.click={office.put_jobs_back()}>"Put every job back"</menus.MenuItem>
    <hr/>
    <menus.MenuItem on.click={office.save_file()}>"Save to a file"</menus.MenuItem>
    <menus.MenuItem on.click={forms.open(:file)}>"Open a file…"</menus.MenuItem>
    <hr/>
    <menus.MenuItem on.click={office.ask_to_replace("Start with no streets?", Register.empty())}>
      "Start empty…"
    </menus.MenuItem>
    <menus.MenuItem on.click={office.ask_to_replace("Load the example town?", desk.example_town())}>
      "Load the example…"
    </menus.MenuItem>
  </menus.Menu>
}
