import icons { Icon }
import ../state/commands
import ../state/desk
import ../state/forms
import ./office_menu { OfficeMenu }
import ./scoreboard { Scoreboard }

pub view Masthead() {
  <header class="masthead dark">
    <div class="top">
      <h1><span class="sign"><Icon name={icons.shovel}/></span>"Dig the Street Once"</h1>
      <Tool label="Undo" disabled={not desk.can_undo} on.click={commands.run(:undo)}>
        <Icon name={icons.undo_2}/>
      </Tool>
      <Tool label="Redo" disabled={not desk.can_redo} on.click={commands.run(:redo)}>
        <Icon name={icons.redo_2}/>
      </Tool>
      <OfficeMenu/>
      if desk.saved.streets.first() is some(street) {
        <AddButton label="Add job" on.click={forms.open(:job(street.id, none))}/>
      } else {
        <AddButton label="Add the first street" on.click={forms.open(:street(none))}/>
      }
    </div>
    <Scoreboard/>
  </header>
}

view Tool(label: Str, children: view(), ...button) {
  <button class="ghost icon" aria-label={label} data-tip={label} ...>children()</button>
}

view AddButton(label: Str, ...button) {
  <button class="primary" aria-label={label} ...>
    <Icon name={icons.plus}/>
    <span class="wide-only">{label}</span>
  </button>
}
