// The cart of bags that missed their flights.
import csv
import ./codes { Airport, Code }

pub data Bag { tag: Code, party: Code, destination: Airport }
Bag is csv.Csv

pub data RepeatedBag { tag: Code }

pub RepeatedBag is Shown {
  fn text(self) -> LogLine { "bag {@tag} is listed twice" }
}

pub fn parse(text: Str) -> List<Bag> {
  bags = csv.decode<Bag>(text, ',')
  var tags = Set<Text>()
  for bag in bags {
    if tags.has(bag.tag) { fail RepeatedBag { tag: bag.tag } }
    tags.add(bag.tag)
  }

  bags
}

// Groups the bags that should travel together, in the order of each group's first bag.
pub fn parties(bags: [Bag]) -> List<List<Bag>> {
  claim every party in result {
    party.size > 0 and every bag in party { bag.destination == party[0].destination }
  }

  bags.group_by(bag => (bag.party, bag.destination)).values()
}
