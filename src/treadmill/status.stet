// The status that a game or the therapist is told.
part of treadmill

fn Treadmill.status(self, seen_step: Size) -> Status {
  Status {
    time: @time,
    left: @motors.speeds.left,
    right: @motors.speeds.right,
    slope: @motors.slope,
    position: @gait.position(),
    feet_down: Side.all.filter(side => @gait.contacts.at(side).is_down),
    last_step: @gait.steps.count,
    steps: @gait.steps.after(seen_step, protocol.steps_per_reply),
    challenge: @game?.plan.challenge.map(latest => latest.report()),
    limits: @motors.limits,
    settling: @motors.is_settling(),
  }
}

// Whether a status is true. Its steps are the first eight after `seen`, of the latest thousand.
spec fn Treadmill.is_shown_by(self, status: Status, seen: Int) -> Bool {
  log = @gait.steps
  skipped = max(seen, log.count - 1000)
  status.time == @time
    and status.left == @motors.speeds.left
    and status.right == @motors.speeds.right
    and status.slope == @motors.slope
    and status.limits == @motors.limits
    and status.settling == not status.limits.allow_speeds(status.left, status.right)
    and status.last_step == log.count
    and status.steps.size == min(max(log.count - skipped, 0), 8)
    and every at, step in status.steps {
      step.number == skipped + 1 + at and log.numbered(step.number) == step
    }
}
