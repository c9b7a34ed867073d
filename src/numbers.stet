// Round numbers, for people to read.

pub fn whole(number: F64) -> Text { number.to_fixed(0).with_commas() }

// Returns the smallest of 1, 2, 5, 10, 20, 50 and so on that's at least `wanted`.
pub fn round_step(wanted: F64) -> Int {
  var power = 1
  loop {
    for digit in [1, 2, 5] {
      if F64(digit * power) >= wanted { return digit * power }
    }

    power *= 10
  }
}

expect [0.0, 1.1, 5.0, 501.0].map(wanted => round_step(wanted)) == [1, 2, 5, 1000]
