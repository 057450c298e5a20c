// The methods that come with the trainer, roughly in the order that ringers learn them.
import ./change { Change, Stage }
import ./meaning { stands_for }
import ./notation as place_notation

pub data Listing { name: Text, stage: Stage, notation: Text }

pub fn Listing.lead(self) -> List<Change> {
  claim stands_for(@notation, @stage, result)

  place_notation.parse(@notation, @stage) catch _ { panic("listed notation works") }
}

pub const standard: List<Listing> = [
  listing("Plain Hunt on 5", 5, "5.1.5.1.5,1"),
  listing("Plain Bob Doubles", 5, "5.1.5.1.5,125"),
  listing("Grandsire Doubles", 5, "3,1.5.1.5.1"),
  listing("Stedman Doubles", 5, "3.1.5.3.1.3,1"),
  listing("Plain Hunt on 6", 6, "x16x16x16,16"),
  listing("Plain Bob Minor", 6, "x16x16x16,12"),
  listing("Little Bob Minor", 6, "x16x14,12"),
  listing("St Clement's Bob Minor", 6, "x16x36x36,12"),
  listing("Kent Treble Bob Minor", 6, "34x34.16x12x16x12x16,16"),
  listing("Cambridge Surprise Minor", 6, "x36x14x12x36x14x56,12"),
  listing("Grandsire Triples", 7, "3,1.7.1.7.1.7.1"),
  listing("Stedman Triples", 7, "3.1.7.3.1.3,1"),
  listing("Plain Bob Major", 8, "x18x18x18x18,12"),
  listing("Cambridge Surprise Major", 8, "x38x14x1258x36x14x58x16x78,12"),
  listing("Yorkshire Surprise Major", 8, "x38x14x58x16x12x38x14x78,12"),
  listing("Bristol Surprise Major", 8, "x58x14.58x58.36.14x14.58x14x18,18"),
  listing("Grandsire Caters", 9, "3,1.9.1.9.1.9.1.9.1"),
  listing("Cambridge Surprise Maximus", 12, "x3Tx14x125Tx36x147Tx58x169Tx70x18x9Tx10xET,12"),
]

fn listing(name: Str, stage: Stage, notation: Str) -> Listing { Listing { name, stage, notation } }
