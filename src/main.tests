// The tests that run the whole command are in command/.
import ./coverage { Limits }
import ./fixtures { asking, portfolio_of, product }

// With so low a limit, which no list meets, the second search is just as long as the first.
test "both searches of --keep-limits count towards a long one, which is warned of once" {
  var given = portfolio_of("2028-02", "2028-02", _ => 250)
  for shape in ["base", "peak"] { given.prices[product("{shape} 2028-02")] = asking(80) }
  (is_flagged, keep_limits) = (each(false, true), each(false, true))
  if is_flagged { given.months[0].limits = Limits { min: 0.01, max: 0.01 } }

  steps = search.steps_to_draft(given, Goals {}) * if is_flagged and keep_limits { 2 } else { 1 }
  (most_unwarned, warnings) = each((steps, 0), (steps - 1, 1), (0, 1))
  _ = plan_with_warning(given, Goals { keep_limits }, most_unwarned)
  expect Log.line.calls.size == warnings
}
