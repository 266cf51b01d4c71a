const two_racks: List<Rack> = [
  Rack { name: "A1", limit: 27_00 },
  Rack { name: "B, 2", limit: 32_50 },
]

fn racks_refusal(text: Str) -> Refusal? {
  _ = parse(text) catch e { return e }
  none
}

fn header_refusal(header: Str) -> Text? {
  _ = layout(header, two_racks[..1]) catch e { return e.message }
  none
}

test "racks are read as a spreadsheet saves them" {
  expect parse("\u{feff}owner, limit,rack\r\nAnn, 27,A1\r\n,32.5,\"B, 2\"") == two_racks
}

test "a bad list of racks is refused" {
  expect racks_refusal("rack,limit\n") == Refusal { message: "there are no racks" }
  expect racks_refusal(each("", "rack,max\nA,27\n"))
    == Refusal { line: 1, message: "expected the columns rack and limit" }
  expect racks_refusal("rack,limit\nA,27\nA,28\n")
    == Refusal { line: 3, message: "rack A is listed twice" }
}

test "a bad header is refused with its line" {
  expect racks_refusal("\n\nrack,max\nA,27\n")
    == Refusal { line: 3, message: "expected the columns rack and limit" }
}

test "a bad row is refused with its line" {
  row = each("A", "A,27,1", "A,", "A,hot", "A,150.01", "A,26.995", ",27", "\u{1b}[2J,27", "\"A,27")
  expect racks_refusal("rack,limit\n{row}\n") is some(Refusal { line: some(2), .. })
}

test "sensors may be in any order" {
  found = layout(`time,"B, 2.exhaust",A1.inlet, supply,"B, 2.inlet",A1.exhaust`, two_racks)
  expect found.supply == 2 and found.names[2] == "supply"
  expect found.racks == [Sensors { inlet: 1, exhaust: 4 }, Sensors { inlet: 3, exhaust: 0 }]
}

test "a header has to have each sensor once, and no others" {
  expect header_refusal(each("", "supply,time")) == "expected a header that starts with time"
  expect header_refusal(`time,supply,A1.inlet,"A1.exhaust`) is not none
  expect header_refusal("time,A1.inlet,A1.exhaust") == "there's no column named supply"
  expect header_refusal("time,supply,A1.inlet") == "there's no column named A1.exhaust"
  expect header_refusal("time,supply,supply") == "there are two columns named supply"
  expect header_refusal("time,supply,A1.inlet,A1.exhaust,A2.inlet")
    == `the column "A2.inlet" isn't the inlet or exhaust of a listed rack`
}
