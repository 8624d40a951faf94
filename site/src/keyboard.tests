test "R goes by its place on the keyboard, whatever letter that types" {
  expect is_start_again(KeyEvent { code: "KeyR", key: each("r", "R", "p", "к") })
  expect not is_start_again(KeyEvent { code: "KeyO", key: "r" })
}
