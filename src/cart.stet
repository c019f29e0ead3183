// The cart of bags that missed their flights.
import csv
import ./codes { Airport, Code, TagNumber }

pub data Bag { tag: Code, party: Code, destination: Airport }

// It's stricter than a Bag, since the ledger may have older bookings under other tag numbers.
data Row { tag: TagNumber, party: Code, destination: Airport }
Row is csv.Csv

pub data RepeatedBag { tag: Code }

pub RepeatedBag is Shown {
  fn text(self) -> LogLine { "bag {@tag} is listed twice" }
}

pub spec fn are_distinct(bags: [Bag]) -> Bool {
  every j in 0..bags.size {
    every i in 0..j { bags[i].tag != bags[j].tag }
  }
}

pub spec fn has_tag(bags: [Bag], tag: Text) -> Bool {
  any bag in bags { bag.tag == tag }
}

pub fn parse(text: Str) -> List<Bag> {
  claim if succeeds { are_distinct(result) }

  // A tag number has just one spelling, so that a bag can't pass for two bags.
  claim if succeeds {
    every bag in result {
      bag.tag.size == 10 and bag.tag.bytes.all(byte => byte is '0'..='9')
    }
  }

  bags = csv.decode<Row>(text, ',')
    .map(row => Bag { tag: Code(row.tag), party: row.party, destination: row.destination })
  var tags = Set<Text>()
  for bag in bags {
    if tags.has(bag.tag) { fail RepeatedBag { tag: bag.tag } }
    tags.add(bag.tag)
  }

  bags
}

// Groups the bags that should travel together, in the order of each group's first bag.
pub fn parties(bags: [Bag]) -> List<List<Bag>> {
  proved require are_distinct(bags)
  claim every party in result {
    are_distinct(party) and every bag in party { bags.has(bag) }
  }

  claim every j in 0..result.size {
    every i in 0..j {
      every bag in result[j] { not has_tag(result[i], bag.tag) }
    }
  }

  claim every party in result {
    party.size > 0 and every bag in party { bag.destination == party[0].destination }
  }

  bags.group_by(bag => (bag.party, bag.destination)).values()
}
