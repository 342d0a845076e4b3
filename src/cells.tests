test "every group of four digits is right, in either half" {
  for group in 0..10_000 {
    number = group * 10_000 + (9999 - group)
    expect (eight_digits(number) | zeros).le_bytes() == number.zero_pad(8).bytes
  }
}
