// Fields that several forms have.
import time
import ../rules/days

pub view StretchFields(edit from: Int?, edit to: Int?) {
  <label>"From (m)" <input inputmode="numeric" value={edit @from}/></label>
  <label>"To (m)" <input inputmode="numeric" value={edit @to}/></label>
}

pub view DateField(label: Str, edit date: time.Date?) {
  <label>
    {label}
    <input
      type="date"
      min={days.date_of(days.first_day)}
      max={days.date_of(days.last_day)}
      value={edit @date}
    />
  </label>
}
