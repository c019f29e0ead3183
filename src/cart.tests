const header = "tag,party,destination\n"

expect parse(header).is_empty()
expect parse("{header}0074,K7Q,SIN\n") == [Bag { tag: "0074", party: "K7Q", destination: "SIN" }]
expect parse("{header}1,P,SIN\n2,P,SIN\n1,Q,JFK\n") fails RepeatedBag { tag: "1" }

test "a code with another spelling is refused" {
  row = each(",P,SIN", "1 ,P,SIN", "k1,P,SIN", "..,P,SIN", "1,,SIN", "1,P,sin", "1,P,WSSS")
  expect parse("{header}{row}\n") fails csv.RecordError { line: 2, .. }
}
