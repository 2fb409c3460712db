test "only a file that's empty or headed [plan] can be replaced" {
  expect is_replaceable(
    each("", "\r\n", "[plan]", "\u{feff}# Monday\r\n\r\n [PLAN]\t\r\n1 | An", "[plan]\nnonsense")
  )
  expect not is_replaceable(
    each("[line]\n[plan]", "# [plan]", "# [plan]\n[line]", "[plan] B", "1 | An | T1", "\u{0}")
  )
  expect not is_replaceable([0xff, 0xfe])
}
