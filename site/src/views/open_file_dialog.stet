import uploads
import widgets/dialog
import ../rules/register
import ../state/forms
import ../state/office

pub view OpenFileDialog() {
  var problem: Text? = none

  action open(files: List<File>) {
    skip if running

    file = files.first() else return
    opened = register.read((await Files.read_text(file)) else "") else {
      @problem = "That isn't a plan that this page saved, or it's damaged. Nothing was changed."
      return
    }

    office.start_from(opened)
    forms.close()
  }

  <dialog.Dialog class="form-dialog" aria-label="Open a file" on.close={forms.close()}>
    <div class="stack">
      <h2>"Open a file"</h2>
      <uploads.DropZone class="empty" on.files={open(value)}>
        <p>"Drop a saved plan here. It takes the place of the one that's open."</p>
        <uploads.FileButton accept=".json" multiple={false} on.files={open(value)}>
          "Choose a file"
        </uploads.FileButton>
      </uploads.DropZone>
      if @problem is some(message) { <p class="alert danger" role="alert">{message}</p> }
      <footer class="row"><button class="end" on.click={forms.close()}>"Cancel"</button></footer>
    </div>
  </dialog.Dialog>
}
