// Amounts of money and of points, and how they're written.

pub type Money = Decimal(2)

pub fn dollars(amount: Money) -> Text { "${amount.text().with_commas()}" }

expect dollars(1234.5) == "$1,234.50"

pub fn per_head(amount: Money, head_count: Int) -> Text {
  "{dollars(amount.div(head_count, :half_up))} a head"
}

expect per_head(50, 3) == "$16.67 a head"

// A dollar saved is a point, so points have cents too.
pub type Points = Decimal(2)

pub fn in_points(points: Points) -> Text {
  if points == 1 { return "1 point" }
  figure = points.text().with_commas()
  "{figure.strip_suffix(".00") else figure} points"
}

expect in_points(1) == "1 point"
  and in_points(20) == "20 points"
  and in_points(7.5) == "7.50 points"
