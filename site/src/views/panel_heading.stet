import icons { Icon }
import ../rules/works { Job }
import ../state/focus
import ./job_code { JobCode }

pub view PanelHeading(title: Str, job: read Job? = none, children: view()) {
  <header>
    if job is some(shown) { <JobCode job={shown}/> }
    <h2>{title}</h2>
    <button class="ghost icon small" aria-label="Close the panel" on.click={focus.select(none)}>
      <Icon name={icons.x}/>
    </button>
    <p>children()</p>
  </header>
}
