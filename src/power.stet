// Wattages, which are kept as whole milliwatts so that sums and comparisons are exact.

pub type Milliwatts = Int where 0 <= it <= 1_000_000_000

type Thousandths = Decimal(3)

// What one disk draws.
pub data Wattage { awake: Milliwatts, asleep: Milliwatts } where asleep <= awake

pub fn Wattage.draw(self, is_awake: Bool) -> Milliwatts {
  if is_awake { @awake } else { @asleep }
}

// What it saves by sleeping.
pub fn Wattage.saving(self) -> Milliwatts { @awake - @asleep }

// In milliwatts.
pub fn total_draw(wattages: [Wattage], is_awake: fn(Size) -> Bool) -> Int {
  var total = 0
  for disk, wattage in wattages { total += wattage.draw(is_awake(disk)) }
  total
}

// Reads a number of watts, such as "7.5".
pub fn parse_watts(text: Str) -> Milliwatts? { Milliwatts.of((try Thousandths.read(text)).units) }

pub fn watts_text(milliwatts: Int) -> Text {
  "{Thousandths.units(milliwatts).text().without_trailing_zeros()} W"
}

expect parse_watts("7.5") == 7500
expect parse_watts(each("-1", "0.0001", "1000001", "lots", "")) is none
expect watts_text(7500) == "7.5 W" and watts_text(20_000) == "20 W" and watts_text(0) == "0 W"
