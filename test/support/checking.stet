// Stops a script if one of its answers is wrong, and says which.
pub fn check(is_right: Bool, what: Str) {
  if not is_right { panic("wrong {what}") }
}
