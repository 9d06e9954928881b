// A client's jobs are some of her jobs, so their totals fit wherever those of all her jobs do.
part of history

proof fn fewer_jobs_total_less(jobs: [Job], client: Str) {
  decreases jobs.size

  spec all = jobs.map(job => words_and_time(job))
  spec theirs = jobs.filter(job => is_for(job, client)).map(job => words_and_time(job))
  claim total_source(theirs) <= total_source(all) and total_outcome(theirs) <= total_outcome(all)

  if not jobs.is_empty() { fewer_jobs_total_less(jobs[..jobs.size - 1], client) }
}
