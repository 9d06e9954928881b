// Works out from her past jobs how fast she works, and how much a text grows.
import unicode
import ./counting { Measure }
import ./spreadsheet { Job, Length, read_jobs }

part proofs/history

// The jobs of one language pair.
pub type History { jobs: List<Job>, reads_clients: Bool }

// In `jobs` past jobs, `source` words or characters came to `outcome`. These are totals, so a long
// job weighs more than a short one.
pub data Ratio { source: Length, outcome: Length, jobs: Size }

pub type BadHistory { pub message: Text }

// With no `pair`, all the jobs have to be in the same one. Without `reads_clients`, no client has
// a pace of their own.
pub fn History.read(text: Str, pair: Str?, reads_clients: Bool = false) -> History {
  // It has all the jobs in the pair that she asked for, and never mixes two pairs.
  claim if succeeds and read_jobs(text, reads_clients) returns all {
    match pair {
      some(wanted) => result.jobs == all.filter(job => is_in(job, wanted))
      none => result.jobs == all and every job in all { is_in(job, all[0].pair else "") }
    }
  }

  claim if succeeds { result.reads_clients == reads_clients }

  jobs = read_jobs(text, reads_clients) catch e { fail BadHistory { message: "{e}" } }
  if jobs.is_empty() { fail BadHistory { message: "there are no past jobs" } }

  pairs = Set.of(jobs.map(job => pair_key(job))).keys()
  listed = pairs.map(key => if key.is_empty() { "(blank)" } else { key }).join(", ")
  if pair is some(wanted) {
    key = unicode.name_key(wanted)
    if not pairs.has(key) {
      fail BadHistory { message: "no job's pair is {wanted}, only {listed}" }
    }

    return History { jobs: jobs.filter(job => pair_key(job) == key), reads_clients }
  }

  if pairs.size > 1 {
    fail BadHistory { message: "choose one of these with --pair: {listed}" }
  }

  History { jobs, reads_clients }
}

fn pair_key(job: Job) -> Text { unicode.name_key(job.pair else "") }

spec fn is_in(job: Job, pair: Str) -> Bool {
  unicode.name_key(job.pair else "") == unicode.name_key(pair)
}

// Compares source words with the hundredths of an hour that they took.
pub fn History.pace(self) -> Ratio {
  claim if succeeds { @has_pace(result) }
  claim succeeds == can_pool(@jobs.map(job => words_and_time(job)))

  pool(@jobs.map(job => (job.source_words, job.hours?.units)), "source_words and hours")
}

// Returns her pace on this client's jobs, if two or more of them have both figures.
pub fn History.pace_for(self, client: Str) -> Ratio? {
  claim if succeeds { @has_pace_for(client, result) }

  // It's never refused where her usual pace isn't.
  claim if can_pool(@jobs.map(job => words_and_time(job))) { succeeds }

  if not @reads_clients { return none }

  key = unicode.name_key(client)
  figures: List<(Length?, Length?)> = @jobs
    .filter(job => unicode.name_key(job.client else "") == key)
    .map(job => (job.source_words, job.hours?.units))
  if figures.count(figure => figure is (some(_), some(_))) < 2 { return none }

  proof fewer_jobs_total_less(@jobs, client)
  pool(figures, "source_words and hours")
}

// Compares sources with their translations. Words and characters each have their own ratio, since
// a German translation, say, has fewer words than its English source but more characters.
pub fn History.growth(self, measure: Measure) -> Ratio {
  claim if succeeds { @has_growth(measure, result) }
  claim succeeds == can_pool(@jobs.map(job => lengths_in(job, measure)))

  (column, lengths) = match measure {
    :words(_) => ("words", @jobs.map(job => (job.source_words, job.translated_words)))
    :characters(rules) if rules.counts_spaces =>
      ("characters", @jobs.map(job => (job.source_characters, job.translated_characters)))
    :characters(_) => (
      "characters_without_spaces",
      @jobs.map(
        job => (job.source_characters_without_spaces, job.translated_characters_without_spaces)
      ),
    )
  }

  pool(lengths, "source_{column} and translated_{column}")
}

// A job counts only if it has both figures, or the totals would be of different jobs.
fn pool(figures: [(Length?, Length?)], columns: Str) -> Ratio {
  claim if succeeds { is_total_of(figures, result) }
  claim succeeds == can_pool(figures)

  too_large = BadHistory { message: "the totals of {columns} are too large" }
  var source = 0, outcome = 0, jobs: Size = 0
  for figure in figures {
    (some(job_source), some(job_outcome)) = figure else continue
    source = source.checked_add(job_source) else fail too_large
    outcome = outcome.checked_add(job_outcome) else fail too_large
    jobs += 1
  }

  if jobs == 0 {
    fail BadHistory { message: "an estimate needs a past job with both {columns}" }
  }

  Ratio { source, outcome, jobs }
}

pub spec fn History.has_pace(self, ratio: Ratio) -> Bool {
  is_total_of(@jobs.map(job => words_and_time(job)), ratio)
}

pub spec fn History.has_pace_for(self, client: Str, pace: Ratio?) -> Bool {
  if not @reads_clients { return pace is none }

  figures = @jobs.filter(job => is_for(job, client)).map(job => words_and_time(job))
  match pace {
    some(ratio) => ratio.jobs >= 2 and is_total_of(figures, ratio)
    none => figures.count(figure => figure is (some(_), some(_))) < 2
  }
}

spec fn is_for(job: Job, client: Str) -> Bool {
  unicode.name_key(job.client else "") == unicode.name_key(client)
}

pub spec fn History.has_growth(self, measure: Measure, ratio: Ratio) -> Bool {
  is_total_of(@jobs.map(job => lengths_in(job, measure)), ratio)
}

spec fn words_and_time(job: Job) -> (Length?, Length?) { (job.source_words, job.hours?.units) }

// The rule for hyphens makes no difference, since she doesn't record lengths both ways.
spec fn lengths_in(job: Job, measure: Measure) -> (Length?, Length?) {
  :characters(rules) = measure else return (job.source_words, job.translated_words)
  if rules.counts_spaces { return (job.source_characters, job.translated_characters) }

  (job.source_characters_without_spaces, job.translated_characters_without_spaces)
}

spec fn is_total_of(figures: [(Length?, Length?)], ratio: Ratio) -> Bool {
  ratio.source == total_source(figures)
    and ratio.outcome == total_outcome(figures)
    and ratio.jobs == figures.count(figure => figure is (some(_), some(_)))
}

// Some job has both figures, and the totals aren't too large to hold.
spec fn can_pool(figures: [(Length?, Length?)]) -> Bool {
  figures.any(figure => figure is (some(_), some(_)))
    and total_source(figures) <= Int.max_value()
    and total_outcome(figures) <= Int.max_value()
}

spec fn total_source(figures: [(Length?, Length?)]) -> Int {
  figures.sum(figure => if figure is (some(source), some(_)) { source } else { 0 })
}

spec fn total_outcome(figures: [(Length?, Length?)]) -> Int {
  figures.sum(figure => if figure is (some(_), some(outcome)) { outcome } else { 0 })
}
