// Which dialogs and forms are open. None of this is saved.
part of session

// An old letter that's open again, or two that crossed.
pub type Rereading = letter(Mail) | pair(Crossing)

pub var is_writing = false
pub var is_renaming = false
pub var rereading: Rereading? = none

// Whether the pilot has asked to choose a new course, in flight or after a reunion.
pub var is_replanning = false

// Pausing may take up another tab's game, which closes the dialog. So it's opened first.
pub fn start_writing() {
  @is_writing = true
  pause()
}

pub fn stop_writing() { @is_writing = false }

// This opens before it pauses for the same reason.
pub fn start_renaming() {
  @is_renaming = true
  pause()
}

pub fn stop_renaming() { @is_renaming = false }

pub fn reread(shown: Rereading) { @rereading = shown }

pub fn stop_rereading() { @rereading = none }

pub fn replan(is_wanted: Bool) { @is_replanning = is_wanted }

fn close_dialogs() {
  @is_writing = false
  @is_renaming = false
  @rereading = none
  @is_replanning = false
}
