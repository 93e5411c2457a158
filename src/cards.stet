// Playing cards, and the shuffle that a seed stands for.
import random

pub const ace = 1
pub const king = 13

pub type Rank = Int where ace <= it <= king

pub table Suit | symbol: Str | is_red: Bool {
  spades       | "♠"         | false
  hearts       | "♥"         | true
  diamonds     | "♦"         | true
  clubs        | "♣"         | false
}

pub data Card { rank: Rank, suit: Suit }

pub fn Card.name(self) -> Text { "{rank_name(@rank)}{@suit.symbol}" }

pub fn rank_name(rank: Rank) -> Text {
  match rank {
    1 => "A"
    11 => "J"
    12 => "Q"
    13 => "K"
    else => "{rank}"
  }
}

// Ranks go round in a circle, so the ace is above the king.
pub fn rank_above(rank: Rank) -> Rank {
  if rank == king { ace } else { rank + 1 }
}

pub fn rank_below(rank: Rank) -> Rank {
  if rank == ace { king } else { rank - 1 }
}

// Players know a deal by its seed, so a change to this order would renumber every deal.
pub fn shuffled_pack(seed: u64) -> List<Card> {
  var pack = List<Card>()
  for suit in Suit.all {
    for rank in ace..=king { pack.push(Card { rank, suit }) }
  }

  var generator = random.new(seed)
  generator.shuffle(edit pack)
  pack
}
