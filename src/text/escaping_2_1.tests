test "in 2.1, a part has only its semicolons and backslashes escaped" {
  expect structured_value_2_1(["a;b,", `c\`, "", "d\r\u{0}e"]) == "a\\;b,;c\\\\;;d\ne"
}
