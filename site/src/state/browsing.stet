// Which part of the work is on the screen.
import ./pasted

pub table Screen | label: Str {
  exports        | "Exports"
  findings       | "Findings"
}

var chosen: Screen = if pasted.is_ready { :findings } else { :exports }

pub live screen: Screen = if pasted.is_ready { @chosen } else { :exports }

// Another tab can spoil an export. The screen mustn't then jump away as she finishes mending it.
task stay_at_exports {
  run while not pasted.is_ready

  @chosen = :exports
}

pub fn go_to(next: Screen) { @chosen = next }
