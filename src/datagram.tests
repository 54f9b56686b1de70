test "a datagram has a header and checkpoints" {
  expect parse("BCC1 r1-s4 v1.2 7 40 01@1000 4f@1250\n") == Datagram {
    board: "r1-s4",
    firmware: "v1.2",
    session: 7,
    sequence: 40,
    body: :checkpoints([Checkpoint { code: 0x01, at: 1000 }, Checkpoint { code: 0x4f, at: 1250 }]),
  }
}

expect parse("BCC1 b f 7 42 idle@9000")?.body == :idle(9000)

test "a datagram with any bad part is refused whole" {
  text = each(
    "",
    "BCC1 b f 7 0",
    "BCC2 b f 7 0 01@1",
    "BCC1 板 f 7 0 01@1",
    "BCC1 b f 4294967296 0 01@1",
    "BCC1 b f 7 -1 01@1",
    "BCC1 b f 7 281474976710656 01@1",
    "BCC1 b f 7 0 01@281474976710656",
    "BCC1 b f 7 0 01@1 02",
    "BCC1 b f 7 0 01@1 10000@2",
    "BCC1 b f 7 0 01@1 idle@2",
  )
  expect parse(text) is none
}

expect parse("BCC1 b f 7 0 01@1".pad_end(max_size)) is not none
expect parse("BCC1 b f 7 0 01@1".pad_end(max_size + 1)) is none
