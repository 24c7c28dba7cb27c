test "a file's name gives back its number" (number: Size) {
  expect file_number(file_name(number)) == number
}
