// Stopping an editor's press once, after a change that they may not have noticed.
import calls { CallError, Seen }

// `calls.deciding_on` takes whatever comes with the answer to any save for the person's own change,
// even if it's another editor's edition. This only lets off a change that it's been told to expect.
pub helper watching<T: Owned + Copy + Equal>(shown: T) {
  var expected: List<T> = [shown]
  var refusals = 0

  // A press that the server has stopped counts as the stop for what the page then shows. It takes a
  // task to read that, since a call keeps the `shown` that it began with.
  task catch_up {
    restart on @refusals

    @expected = [shown]
  }

  // Makes the call with what's shown, unless this is the first press since someone else changed
  // that. `outcome` is what the call should turn it into.
  pub fn press<R: Owned>(outcome: T, call: fn(Seen<T>) -> R fails CallError) -> R {
    earlier = replace(edit @expected, [shown])

    // allow(unchecked-edit): the next line is the check
    seen = Seen.of(shown)
    if not earlier.has(shown) { seen.check_unchanged(earlier[0]) }
    answer = await call(seen) catch failure {
      if failure.code == "changed_elsewhere" { @refusals += 1 }

      // If it turns out to have been saved, Stet stops the next press to say so.
      if failure.kind is :uncertain { @expected.push(outcome) }
      fail failure
    }

    @expected = [outcome]
    answer
  }

  // For a change that the person has made with another button.
  pub fn expect_own(change: fn(edit T)) {
    for edit value in @expected { change(edit value) }
  }
}
