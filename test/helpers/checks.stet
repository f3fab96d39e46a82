// Checks that the scripts in test/ share with each other and with tests/. A script can't use
// `expect` or a .tests file, so these fail with a Mismatch.

pub data Mismatch { what: Text }

pub Mismatch is Shown {
  fn text(self) -> Text { @what }
}

pub fn verify(is_right: Bool, what: Str) {
  if not is_right { fail Mismatch { what } }
}
