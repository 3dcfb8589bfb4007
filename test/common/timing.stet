// What the timing scripts in test/ and slow/ share.

pub data Failed { what: Text }

// Times a small size and a large one, and fails if the large one takes more than `factor` times as
// long, so the speed of the machine doesn't matter. Returns the time for the small one.
pub fn check_growth<E>(
  title: Str,
  small: Size,
  large: Size,
  factor: Int,
  time_for: fn(Size) -> Duration fails E,
) -> Duration {
  few = time_for(small)
  var many = time_for(large)
  if many > few * factor { many = min(many, time_for(large)) }  // The machine may have been busy.
  what = "{title}: {few} for {small.with_commas()}, and {many} for {large.with_commas()}"
  Console.print(what)
  if many > few * factor { fail Failed { what } }
  few
}
