// Amounts of money and of points, and how they're written.

pub type Money = Decimal(2)

pub fn dollars(amount: Money) -> Text { "${amount.text().with_commas()}" }

expect dollars(1234.5) == "$1,234.50"

pub fn per_head(amount: Money, head_count: Int) -> Text {
  "{dollars(amount.div(head_count, :half_up))} a head"
}

expect per_head(50, 3) == "$16.67 a head"

// A dollar saved is a point, so points have cents too.
pub type Points = Decimal(2)
