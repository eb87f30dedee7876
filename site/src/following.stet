// Has a field follow a saved value until it's altered, and then keep what was typed. A Draft would
// stop a second press too, to ask whose value to keep.
pub view Following<T: Owned + Copy + Equal>(edit typed: T, saved: T) {
  var is_altered = false

  task notice_typing {
    restart on @typed
    @is_altered = @typed != saved
  }

  task follow {
    restart on saved
    if not @is_altered { @typed = saved }
  }
}
