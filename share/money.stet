// Amounts of money, and how they're written.

pub type Money = Decimal(2)

pub fn dollars(amount: Money) -> Text { "${amount.text().with_commas()}" }

expect dollars(1234.5) == "$1,234.50"
