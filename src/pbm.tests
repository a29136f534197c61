fn file(header: Str, pixels: [u8]) -> List<u8> { concat([header, pixels]) }

test "a header may have comments, and the pixels may look like white space" {
  expect parse(file("P4\n# made by hand\n8 # wide\n2\n", [' ', '\n']))
    == Picture { panel: Panel { width: 8, height: 2 }, bytes: [' ', '\n'] }
}

test "a comment may end with a carriage return" {
  expect parse(file("P4\r# made by hand\r8 1\r", [0xf0]))
    == Picture { panel: Panel { width: 8, height: 1 }, bytes: [0xf0] }
}

const separators: List<Text> = [
  " ", "\t", "\n", "\r", "\r\n", "# 7\n", "# 7\r", "# 7\r\n", " #\r#\n ",
]

test "the picture is the same however the header's fields are separated" {
  header = "P4{each(separators)}8{each(separators)}3{each(" ", "\t", "\n", "\r")}"
  expect parse(file(header, ['\n', '#', '\r']))
    == Picture { panel: Panel { width: 8, height: 3 }, bytes: ['\n', '#', '\r'] }
}

test "the bits that pad each row are cleared" {
  expect parse(file("P4 11 2\n", [0xff, 0xff, 0x01, 0x3f]))
    == Picture { panel: Panel { width: 11, height: 2 }, bytes: [0xff, 0xe0, 0x01, 0x20] }
}

test "a file with a bad header, or the wrong number of pixels, is refused" {
  header = each(
    "",
    "P1 8 1\n",
    "P4 8\n",
    "P4 8 1x",
    "P4 0 1\n",
    "P4 -8 1\n",
    "P4 8 2\n",
    "P4 8 1\n\n",
    "P4 #",
  )
  expect parse(file(header, [0])) is none
}

expect parse(file("P4 1024 1\n", [0; 128])) is not none
expect parse(file("P4 1025 1\n", [0; 129])) is none

test "no file makes the parser panic" (rest: List<u8>) { _ = parse(file("P4 ", rest)) }
