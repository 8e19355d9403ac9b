// A signal cancels the work. A command that's running or a file call notices that by itself, but a
// computation has no wait at which to notice it, and so has to ask.
import tasks

// The work was canceled, which is nobody's fault.
pub data Interrupted {}

// Fails if the work has been canceled. Call it between the parts of a long computation.
pub fn check() {
  // A signal that was noticed already is tested for first, since yielding long after it prints a
  // warning.
  if tasks.is_canceled() or not tasks.yield_now() { fail Interrupted {} }
}
