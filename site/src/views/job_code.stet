import ../rules/works { Job }

// A job's short name, in its utility's colour.
pub view JobCode(job: Job) {
  <span class="job-code" data-utility={job.utility}>{job.code()}</span>
}
