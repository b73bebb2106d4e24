// Why the planner keeps to the model's course, as the detector moves on and more input comes.

part of planner

// A planner that has stopped for more input is just where the model is.
proof fn is_where_the_model_waits(planner: Planner, input: [i16]) {
  spec (job, closed) = (planner.player.job(input), planner.detector.model(input).closed)
  spec horizon = planner.detector.horizon()

  require planner.tracks(input), planner.to_copy is none
  require planner.player.cursor + planner.player.scale.look_ahead() > horizon

  claim planner.player.progress() == job.waiting(closed, horizon)
  claim horizon
    == detecting.horizon(input, job.scale, planner.detector.blocks)
    <= planner.detector.position
  claim detecting.are_in_order(closed, horizon)

  unfold planner.is_on_course(input)
  detecting.transients_are_in_order(input, job.scale, planner.detector.blocks)
}

proof fn examining_keeps_course(before: Planner, after: Planner, found: Span?, input: [i16]) {
  spec (job, closed) = (before.player.job(input), before.detector.model(input).closed)
  spec horizon = before.detector.horizon()

  require before.tracks(input), before.to_copy is none, before.detector.position <= input.size
  require before.player.cursor + job.scale.look_ahead() > horizon,
    identical(after.player, before.player)
  require (found?.start else after.detector.horizon()) >= horizon
  require after.detector.model(input).closed
    == closed + if found is some(span) { [part_of(span)] } else { [] }
  require transients.maybe_part(after.to_copy)
    == found.map(span => job.with_run_up(part_of(span), before.player.progress().earliest))

  claim after.is_on_course(input)

  is_where_the_model_waits(before, input)
  if found is some(span) {
    playing.waiting_keeps_arrival(job, closed, horizon, part_of(span))
  } else {
    playing.waiting_leads_on(job, closed, horizon, after.detector.horizon())
  }
}

// Once it has played all that it can, the output so far depends on nothing but the input so far.
pub proof fn waiting_is_ready(planner: Planner, input: [i16]) {
  spec job = planner.player.job(input)

  require planner.tracks(input),
    planner.is_waiting(input.size),
    planner.detector.position <= input.size

  claim planner.player.sound(input) == job.ready()
  claim planner.player.progress() == job.waiting(job.closed(), job.tail().start)
  claim planner.detector.horizon() == job.tail().start

  is_where_the_model_waits(planner, input)
  prove planner.detector.blocks == input.size / job.scale.block()
}

// More input, and its speeds, leave a planner that was waiting on its course.
pub proof fn planner_keeps_track(before: Planner, after: Planner, input: [i16], longer: [i16]) {
  spec (job, closed) = (before.player.job(input), before.detector.model(input).closed)

  require after.player.job(longer).extends(job), before.tracks(input)
  require before.is_waiting(input.size), before.detector.position <= input.size
  require identical(after.detector, before.detector), after.to_copy is none
  require after.player.is_rescheduled(before.player)

  claim after.tracks(longer) and after.player.sound(longer) == before.player.sound(input)

  is_where_the_model_waits(before, input)
  transients.detector_keeps_track(before.detector, input, longer)
  playing.waiting_is_kept(job, after.player.job(longer), closed, before.detector.horizon())
}

proof fn last_hops_are_right(job: Job) {
  spec (closed, tail) = (job.closed(), job.tail())

  require job.input.size <= job.speeds.size

  spec sources = job.arrival(job.waiting(closed, tail.start), tail).through(tail).sources
  claim job.slowed()
    == mixing.faded_out(mixing.render(job.input, sources), job.fading(), job.scale.fade_out())
      + mixing.silence(job.due(job.input.size) - sources.size)

  detecting.transients_are_in_order(job.input, job.scale, job.input.size / job.scale.block())
  playing.waiting_keeps_arrival(job, closed, tail.start, tail)
}

// Only a transient that's still open can reach the last 4 ms.
proof fn fading_is_right(planner: Planner, input: [i16]) {
  spec job = planner.player.job(input)

  require planner.tracks(input), planner.is_waiting(input.size)
  require planner.detector.position <= input.size, job.speeds.size == input.size

  claim planner.fading(input.size) == job.fading() <= input.size - planner.detector.horizon()

  prove planner.detector.blocks == input.size / job.scale.block()
  detecting.transients_are_in_order(input, job.scale, planner.detector.blocks)
}
