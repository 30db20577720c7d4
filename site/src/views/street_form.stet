import widgets/toasts
import ../rules/entry
import ../rules/register
import ../rules/works { Street, StreetLength }
import ../state/desk
import ../state/forms
import ./form_dialog { FormDialog }

type Dollars = Decimal(2)
type Rate = Dollars where 0 <= it <= 100_000, "Enter 0 to 100,000 dollars."

pub view StreetForm(original: Street?) {
  var name: Text = original?.name else ""
  var length: StreetLength? = original?.length
  var rate: Rate? = Rate.of(Dollars.units(original?.rate else 18_000))
  var problem: Text? = none

  fn save() {
    street = Street {
      id: original?.id else register.unsaved,
      name: entry.name(@name, "the street's name"),
      length: entry.given(@length, "the street's length"),
      rate: entry.given(@rate, "the cost of resurfacing").units,
    }

    _ = forms.save(it => it.save_street(street))
  }

  <FormDialog
    title={if original is some(street) { "Edit {street.name}" } else { "Add a street" }}
    accept="Save"
    problem={@problem}
    on.accept={@problem = entry.attempt(() => save())}
    on.close={forms.close()}
  >
    <label class="whole">"Name" <input autofocus value={edit @name}/></label>
    <label class="half">"Length (m)" <input inputmode="numeric" value={edit @length}/></label>
    <label class="half">
      "Resurfacing ($ a metre)" <input inputmode="decimal" value={edit @rate}/>
    </label>
    <small class="whole muted">
      "Stretches are measured from one end of the street, which is 0 m."
    </small>
  </FormDialog>
}

pub fn delete(street: Street) {
  (id, notice) = (street.id, "Deleted {street.name} and its works. Undo brings them back.")
  if desk.attempt(it => it.remove_street(id)) { toasts.show(notice) }
}
