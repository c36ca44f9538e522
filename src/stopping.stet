// What signals do to a run. The first cancels it, and it then has as long as it needs to report.
// A second ends it at once.
import sockets { SignalQueue }
import tasks
import unix { SignalKind }

// One stop can arrive twice, as it does from `timeout` or a closing terminal.
const echo_time = 200ms

const work_ended = tasks.Notify.new()

// Returns the work's result, and the signal that canceled it, if any.
pub fn until_stopped<R: Owned>(work: fn() -> R) -> (R, SignalKind?) {
  sockets.until_signal([:int, :term, :hup], forever, () => {
    // `until_signal` itself only ends the program if the second signal is :int.
    sockets.receive_signals([:term, :hup], signals => {
      tasks.all(
        () => {
          result = work()
          work_ended.wake_all()
          result
        },
        () => watch_for_second_signal(signals),
      ).0
    })
  })
}

fn watch_for_second_signal(signals: SignalQueue) {
  work_ended.watch(watch => {
    _ = watch.wait()  // The first signal cancels this.
    if watch.was_woken() { return }
    tasks.uncanceled(forever, () => tasks.cancel_on_wake(work_ended, () => quit_at_next(signals)))
  })
}

fn quit_at_next(signals: SignalQueue) {
  _ = tasks.sleep(echo_time)
  while signals.next(wait: 0s) is not none {}
  signal = signals.next() else return
  Signals.exit_with_signal(signal)
  tasks.quit(signal.exit_code())
}
