test "an airline's trouble can't put a line of its own among the tags" {
  bag = Bag { tag: "1", party: "ANN", destination: "SIN" }
  control = each("\n", "\r", "\u{1b}")
  trouble = Trouble { airline: :b, detail: "down{control}TAG 2 to JFK", is_stall: false }
  line = describe(bag, :on_hold(trouble)).trim_suffix("\n")
  expect line.starts_with("HOLD 1 and run again. Airline B: down") and line.ends_with("to JFK")
  expect not line.contains(control)
}
