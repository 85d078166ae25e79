// Commands that run at the same time.
import server/scenarios { check_concurrent }
import ../main { views, with_discontinued, with_exceptions, with_small_fleet }
import ./compaction { growing, with_compaction_near }
import ./crashes { Action }

with scenarios

// Runs two commands at once, and checks that they act as if one ran after the other.
fn check_take_turns(first: Str, second: Str) {
  check_concurrent("db {first}", "db {second}", reads: views.map(view => "db {view}"))
}

test "two commands at once act as if one ran after the other" (first: Action, second: Action) {
  set_time_limit(120s)
  with_small_fleet(() => check_take_turns(first.arguments, second.arguments))
}

test "two commands at once never both win a clash, or lose each other's change" {
  set_time_limit(120s)
  (first, second) = each(
    ("protect px level", "approve px level=1"),
    ("protect px level", "pin well level=1"),
    ("protect px level", "unprotect px ip"),
    ("pin well level=1", "unpin well rpm"),
    ("pin well level=1", "report qx well"),
    ("pin well level=1", "compact"),
  )
  with_exceptions(() => check_take_turns(first, second))
}

test "a drop can run beside a command that needs the model, or would keep it alive" {
  set_time_limit(120s)
  other = each(
    "approve px rpm=9",
    "report px tank",
    "report qx well",
    "pin well level=1",
    "protect px level",
    "drop px",
    "compact",
  )
  with_discontinued(() => check_take_turns("drop px", other))
}

test "a command that compacts the log can run beside another" {
  set_time_limit(120s)
  other: Action = each(:approve, :report, :compact, :plan)
  with_compaction_near(() => check_take_turns(growing[0], other.arguments))
}
