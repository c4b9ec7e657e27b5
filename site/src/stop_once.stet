// Stopping an editor's press once, after a change that they may not have noticed.
import calls { CallError, Seen }

// `calls.deciding_on` takes whatever comes with the answer to any save for the person's own change,
// even if it's another editor's edition. This only lets off a change that it's been told to expect.
pub helper stopping_once<T: Owned + Copy + Equal>(shown: T) {
  var expected: List<T> = [shown]

  // Makes the call with what's shown, unless this is the first press since someone else changed
  // that. `outcome` is what the call should turn it into, and `fetch` asks the server what it is.
  pub fn send_or_stop<R: Owned>(
    outcome: T,
    fetch: fn() -> T fails CallError,
    call: fn(Seen<T>) -> R fails CallError,
  ) -> R {
    // allow(unchecked-edit): it's checked against `expected`
    seen = Seen.of(shown)
    answer = {
      if not @expected.has(shown) { seen.check_unchanged(@expected[0]) }
      await call(seen)
    } catch failure {
      // One stop, here or on the server, covers every change so far, even if the page was behind.
      if failure.code == "changed_elsewhere" {
        Server.refresh()
        @expected = [await fetch()]
      }

      // If it turns out to have been saved, Stet stops the next press to say so.
      if failure.kind is :uncertain { @expected = [shown, outcome] }
      fail failure
    }

    @expected = [outcome]
    answer
  }

  // For a change that the person has made with another button.
  pub fn dont_stop_for(change: fn(edit T)) {
    for edit value in @expected { change(edit value) }
  }
}
