const header = "tag,party,destination\n"

expect parse(header).is_empty()

expect parse("{header}0074100001,K7Q,SIN\n")
  == [Bag { tag: "0074100001", party: "K7Q", destination: "SIN" }]

expect parse("{header}0074100001,P,SIN\n0074100002,P,SIN\n0074100001,Q,JFK\n") fails RepeatedBag {
  tag: "0074100001",
}

test "a code with another spelling is refused" {
  rest = each(",SIN", "k1,SIN", "P ,SIN", "P,sin", "P,WSSS")
  expect parse("{header}0074100001,{rest}\n") fails csv.RecordError { line: 2, .. }
}

test "whatever is wrong with a tag number, it's said to need 10 digits" {
  tag = each("", "1 ", "k1", "..", "7.41E+07", "+074100001", " 074100001", "0074100001 ", "٠٠٧٤١")
  _ = parse("{header}{tag},P,SIN\n") catch e {
    expect "{e}".contains("must be 10 digits, on line 2")
    return
  }

  panic("{tag} was accepted")
}
