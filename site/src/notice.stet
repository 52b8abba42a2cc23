// The notice that says why an edit was refused.
import widgets/toasts

// The latest reason, for as long as it's shown.
var reason: Text? = none

pub fn show(reason: Str) { @reason = reason }

// A drag may be refused at many boxes, for one reason, and gets one notice. Another reason replaces
// it, since a toast that has a button goes when its task is stopped.
task show_toast {
  run while @reason is some(text)
  restart on @reason

  _ = await toasts.show_with_button(text, "OK", kind: :warning, duration: 5s)
  @reason = none
}
