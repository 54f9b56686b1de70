test "a catalog gives roles and descriptions, and an unlisted code is a stage" {
  catalog =
    parse("\u{feff}# codes\r\n01 start\r\n\r\n2f restart 記憶體  訓練\r\nA0 success done\r\n")
  expect catalog.role(0x01) == :start and catalog.label(0x01) == "01"
  expect catalog.role(0x2f) == :restart and catalog.label(0x2f) == "2F (記憶體 訓練)"
  expect catalog.role(0x77) == :stage and catalog.label(0x77) == "77"
}

expect parse("01 start\n" + each("A0", "A0 finish", "XY success")) fails :bad_line(2)
expect parse("01 start\n1 success") fails :defined_twice(2)
expect parse("A0 success") fails :no_start
expect parse("01 start") fails :no_success
