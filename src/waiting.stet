import tasks

pub fn wait_until(time: MonotonicTime) {
  claim any Clock.monotonic() returned now { now >= time }

  loop {
    now = Clock.monotonic()
    if now >= time { return }
    if tasks.sleep(time - now) is not :woke { panic("nothing cancels a fetch") }
  }
}
