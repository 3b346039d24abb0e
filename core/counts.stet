// Changes a count of needs or of befores. It would take 2^63 of them to overflow one, but that
// isn't proved. This has a name so that `schedule`'s claim not to panic can leave out just that.
pub fn add_to(edit count: Int, change: Int) { count += change }
