// Why a stream can play its hops before it has all of the input.

part of playing

proof fn landing_is_in_range(job: Job, cursor: Int, earliest: Int) {
  require job.scale.hop() <= earliest < cursor - job.scale.reach(),
    cursor + job.scale.hop() <= job.input.size
  claim earliest <= job.landing(cursor, earliest) <= earliest + job.scale.reach()
}

proof fn hop_stays_before(job: Job, from: Progress, part: Part) {
  require job.is_before(from, part), from.cursor + job.scale.hop() <= part.start

  spec to = job.hop(from, part)
  claim job.is_before(to, part) and to.follows(from, part.start)
  claim to.sources.size == from.sources.size + job.scale.hop()
  claim to.cursor >= min(from.cursor, to.earliest) + job.scale.hop()

  if from.cursor > to.earliest + job.scale.reach() {
    landing_is_in_range(job, from.cursor, to.earliest)
  }
}

pub proof fn approach_stays_before(job: Job, from: Progress, part: Part, margin: Int) {
  require job.is_before(from, part), margin >= job.scale.hop()

  spec to = job.approach(from, part, margin)
  claim job.is_before(to, part) and to.follows(from, part.start) and to.cursor + margin > part.start

  decreases part.start + job.owed(part.end) - from.sources.size

  if from.cursor + margin <= part.start {
    hop_stays_before(job, from, part)
    approach_stays_before(job, job.hop(from, part), part, margin)
  }
}

pub proof fn arrival_stays_before(job: Job, from: Progress, part: Part) {
  require job.is_before(from, part)

  spec to = job.arrival(from, part)
  claim job.is_before(to, part) and to.follows(from, part.start)

  approach_stays_before(job, from, job.with_run_up(part, from.earliest), job.scale.hop())
}

pub proof fn passed_stays_before(job: Job, parts: [Part], next: Part) {
  require are_in_order(parts, next.start), next.start <= next.end <= job.input.size

  spec progress = job.passed(parts)
  claim job.is_before(progress, next)
  claim lie_between(progress.sources, 0, 0, progress.cursor)
  claim progress.cursor == (parts.last()?.end else 0) == progress.oldest()
  claim progress.earliest == max(progress.cursor, job.scale.hop())

  decreases parts.size

  unfold job.passed(parts)
  if parts.last() is some(last) {
    pacing.owed_grows(job.speeds, last.end, next.end)
    passed_stays_before(job, parts[..parts.size - 1], last)
    arrival_stays_before(job, job.passed(parts[..parts.size - 1]), last)
  }
}

// Over a gap before a part, keeping to the speeds is enough to reach its end in time.
proof fn far_part_changes_nothing(job: Job, from: Progress, part: Part) {
  require 0 <= from.cursor <= part.start - job.scale.gap(), part.start <= part.end
  require 0 <= from.added() <= job.owed(part.end), from.earliest >= 0
  require from.cursor + job.scale.gap() <= job.speeds.size

  spec steady = pacing.steady(job.speeds, job.scale, from.sources.size, from.earliest, from.cursor)
  claim job.wanted(from, part) == steady

  pacing.steady_is_in_time(job.speeds, job.scale, from.sources.size, from.earliest, from.cursor)
  pacing.owed_grows(job.speeds, from.cursor + job.scale.gap(), part.end)
}

// A hop that's over a gap before the next part's run-up doesn't depend on where that is, so a
// stream can play it before it knows.
proof fn early_hops_are_right(job: Job, from: Progress, position: Int, part: Part, margin: Int) {
  spec (soonest, limit) =
    (Part { start: position, end: position }, position - job.scale.look_ahead())

  require job.is_before(from, soonest), position <= part.end, position <= job.speeds.size
  require margin >= job.scale.hop(), limit + max(margin, job.scale.gap()) <= part.start <= part.end

  spec early = job.approach(from, soonest, job.scale.look_ahead())
  claim job.approach(early, part, margin) == job.approach(from, part, margin)
  claim from.earliest <= early.earliest <= max(from.earliest, limit)

  decreases position + job.owed(position) - from.sources.size

  if from.cursor <= limit {
    pacing.owed_grows(job.speeds, position, part.end)
    far_part_changes_nothing(job, from, soonest)

    // Both want the cursor where the speed says, so they take the same hop.
    prove job.hop(from, part) == job.hop(from, soonest) by {
      far_part_changes_nothing(job, from, part)
    }

    hop_stays_before(job, from, soonest)
    early_hops_are_right(job, job.hop(from, soonest), position, part, margin)
  }
}

pub proof fn waiting_leads_on(job: Job, parts: [Part], position: Int, later: Int) {
  require are_in_order(parts, position), position <= job.input.size, position <= job.speeds.size
  require position <= later

  spec (part, margin) = (Part { start: later, end: later }, job.scale.look_ahead())
  claim job.approach(job.waiting(parts, position), part, margin) == job.waiting(parts, later)

  passed_stays_before(job, parts, Part { start: position, end: position })
  early_hops_are_right(job, job.passed(parts), position, part, margin)
}

// Those hops also leave room for all of the run-up.
pub proof fn waiting_keeps_arrival(job: Job, parts: [Part], position: Int, part: Part) {
  require are_in_order(parts, position), position <= job.input.size, position <= job.speeds.size
  require position <= part.start <= part.end

  spec (passed, waiting) = (job.passed(parts), job.waiting(parts, position))
  claim job.arrival(waiting, part) == job.arrival(passed, part)

  spec copied_part = job.with_run_up(part, passed.earliest)
  passed_stays_before(job, parts, Part { start: position, end: position })
  early_hops_are_right(job, passed, position, copied_part, job.scale.hop())

  // They never take `earliest` past the gap before the longest run-up, so the run-up is the same.
  prove job.with_run_up(part, waiting.earliest) == copied_part
}

pub proof fn approach_is_kept(job: Job, longer: Job, from: Progress, part: Part, margin: Int) {
  require longer.extends(job), job.is_before(from, part), margin >= job.scale.hop()
  claim longer.approach(from, part, margin) == job.approach(from, part, margin)
  decreases part.start + job.owed(part.end) - from.sources.size

  if from.cursor + margin <= part.start {
    wanted_is_kept(job, longer, from, part)
    landing_is_kept(job, longer, from.cursor, job.hop(from, part).earliest)
    hop_stays_before(job, from, part)
    approach_is_kept(job, longer, job.hop(from, part), part, margin)
  }
}

proof fn wanted_is_kept(job: Job, longer: Job, from: Progress, part: Part) {
  require longer.extends(job), job.is_before(from, part)
  claim longer.wanted(from, part) == job.wanted(from, part)

  spec limit = min(from.cursor, part.start - job.scale.gap())
  pacing.steady_is_kept(
    job.speeds, longer.speeds, job.scale, from.sources.size, from.earliest, limit,
  )
  pacing.owed_is_kept(job.speeds, longer.speeds, part.end)
}

proof fn landing_is_kept(job: Job, longer: Job, cursor: Int, earliest: Int) {
  require longer.extends(job), cursor + job.scale.hop() <= job.input.size
  claim longer.landing(cursor, earliest) == job.landing(cursor, earliest)
}

proof fn run_up_is_kept(job: Job, longer: Job, part: Part, earliest: Int) {
  require longer.extends(job), part.start <= job.input.size
  claim longer.with_run_up(part, earliest) == job.with_run_up(part, earliest)
}

pub proof fn passed_is_kept(job: Job, longer: Job, parts: [Part], end: Int) {
  require longer.extends(job), are_in_order(parts, end), end <= job.input.size
  claim longer.passed(parts) == job.passed(parts)
  decreases parts.size

  if parts.last() is some(last) {
    spec earlier = parts[..parts.size - 1]
    passed_is_kept(job, longer, earlier, last.start)
    passed_stays_before(job, earlier, last)
    spec from = job.passed(earlier)
    run_up_is_kept(job, longer, last, from.earliest)
    approach_is_kept(job, longer, from, job.with_run_up(last, from.earliest), job.scale.hop())
  }
}

// More input changes nothing that a stream has played while it waited for it.
pub proof fn waiting_is_kept(job: Job, longer: Job, parts: [Part], position: Int) {
  require longer.extends(job), are_in_order(parts, position), position <= job.input.size

  spec progress = job.waiting(parts, position)
  claim longer.waiting(parts, position) == progress
  claim render(longer.input, progress.sources) == render(job.input, progress.sources)

  spec soonest = Part { start: position, end: position }
  passed_is_kept(job, longer, parts, position)
  passed_stays_before(job, parts, soonest)
  approach_is_kept(job, longer, job.passed(parts), soonest, job.scale.look_ahead())
  approach_stays_before(job, job.passed(parts), soonest, job.scale.look_ahead())
}
