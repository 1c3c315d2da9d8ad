// How the shopping list is worded, on the page and in its download alike.
import ./rules/diary { Diary }
import ./rules/patches { Patch }
import ./rules/shopping { Item }
import ./rules/units { LotId }
import ./words

// Some skeins of one of her lots, or else of a new one.
pub data Amount { lot: LotId?, skeins: Size }

pub data Line { text: Text, amount: Amount? = none }
pub data Purchase { heading: Text, lines: List<Line> }

pub const nothing_to_buy = "There's nothing to buy."

pub fn purchases(diary: Diary, item: Item) -> List<Purchase> {
  own = item.own_lots else return [Purchase { heading: "Any lot", lines: new_lot(diary, item) }]
  amounts = own.skeins.map((lot, skeins) => buy(diary, item, Amount { lot, skeins }))
  [
    Purchase { heading: "If the shop has your lots", lines: amounts + spoiled(diary, own.spoiled) },
    Purchase { heading: "If it hasn't", lines: new_lot(diary, item) },
  ]
}

fn new_lot(diary: Diary, item: Item) -> List<Line> {
  var lines: List<Line> = [buy(diary, item, Amount { lot: none, skeins: item.new_lot.skeins })]
  if item.new_lot.only_to_cover is some(skeins) {
    text = "{words.skeins(skeins)} would be enough only to cover."
    lines.push(Line { text, amount: Amount { lot: none, skeins } })
  }

  lines.extend(spoiled(diary, item.new_lot.spoiled))
  for id in item.new_lot.short {
    lines.push(Line { text: "{words.motifs_in_commission(diary, [id])} will still be short." })
  }

  lines
}

fn buy(diary: Diary, item: Item, amount: Amount) -> Line {
  if amount.skeins == 0 { return Line { text: "Buy nothing." } }
  length = words.exact_length(diary.colors[item.color].sold_in)
  Line {
    text: "Buy {words.skeins(amount.skeins)} of {length} from {source(diary, amount)}.",
    amount,
  }
}

pub fn source(diary: Diary, amount: Amount) -> Text {
  if amount.lot is some(id) { words.lot(diary, id) } else { "one new lot" }
}

fn spoiled(diary: Diary, found: [Patch]) -> List<Line> {
  found.map(patch => Line {
    text: "{words.motifs_in_commission(diary, patch.motifs)} will still change lot.",
  })
}

pub fn plain_text(diary: Diary, items: [Item]) -> Text {
  var lines: List<Text> = ["Shopping list"]
  if items.is_empty() { lines.extend(["", nothing_to_buy]) }
  for item in items {
    lines.extend(["", diary.colors[item.color].name])
    for purchase in purchases(diary, item) {
      lines.push("  {purchase.heading}:")
      lines.extend(purchase.lines.map(line => "    {line.text}"))
    }
  }

  "{lines.join("\n")}\n"
}
