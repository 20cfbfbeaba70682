test "a phone that chats without a break still runs out of time" {
  (session, start) = (uuid.v4([0; 16]), Clock.monotonic())
  var timers = Timers {}
  timers.renew(session, start)
  timers.resume(session, start)
  for line in 0..400 {
    expect timers.sessions_in_time(start + 300ms * line).has(session)
    timers.pause(session, start + 300ms * line)
    timers.resume(session, start + 300ms * (line + 1))
  }

  expect not timers.sessions_in_time(start + 2m).has(session)
}
